// The part of the window that the panels leave clear. Everything here is in CSS pixels.
import shading { Vec2, vec2 }

// A corner is at the top left, beside the card. A band runs across the window, below the card.
pub type Clearing = whole | corner(size: Vec2) | band(top: F32, bottom: F32)

pub fn Clearing.size_in(self, window: Vec2) -> Vec2 {
  (first, last) = @corners_in(window)
  last - first
}

pub fn Clearing.middle_in(self, window: Vec2) -> Vec2 {
  (first, last) = @corners_in(window)
  first.mix(last, 0.5)
}

// The stage is where a family is usually centered. This is its size, from the window's top left.
// Beside a card, the window's middle is at the very edge of what's clear, so the stage is the
// corner. A band lies across the window's middle, and its edges move whenever the card or the hint
// gains a line. So there the stage is the whole window, and the band only keeps a seal out from
// under a panel.
pub fn Clearing.stage_in(self, window: Vec2) -> Vec2 {
  if self is :corner(_) { @size_in(window) } else { window }
}

// There's always at least a pixel between them.
fn Clearing.corners_in(self, window: Vec2) -> (Vec2, Vec2) {
  (first, last) = match self {
    :whole => (Vec2.zero(), window)
    :corner(size) => (Vec2.zero(), size)
    :band(top, bottom) => (vec2(0, top), vec2(window.x, bottom))
  }

  (first, last.max(first + 1))
}
