// Where things lie in the window, in pixels.
import random
import test_tabs { BoundingBox, BrowserTab, css }
import ../edge { Box, Pixel }
import ./viewer { Viewer }

pub fn panels(tab: BrowserTab) -> List<BoundingBox> {
  tab.bounding_boxes(css("header, aside, .hint, .tools"))
}

pub fn window_box(seen: Viewer) -> BoundingBox {
  BoundingBox { x: 0.0, y: 0.0, width: F64(seen.lens.window.x), height: F64(seen.lens.window.y) }
}

pub fn is_inside(inner: BoundingBox, outer: BoundingBox) -> Bool {
  outer.x <= inner.x
    and inner.x + inner.width <= outer.x + outer.width
    and outer.y <= inner.y
    and inner.y + inner.height <= outer.y + outer.height
}

// Whether there are four pixels between a box and an arrow whose middle is there.
pub fn is_apart(at: Pixel, box: Box) -> Bool {
  max(box.left - (at.x + 24), at.x - 24 - box.right) >= 4
    or max(box.top - (at.y + 24), at.y - 24 - box.bottom) >= 4
}

// No two panels overlap, and all of the card can be read.
pub fn expect_panels_to_fit(seen: Viewer) {
  (window, card, boxes) = (window_box(seen), seen.tab.bounding_box(css("aside")), panels(seen.tab))
  is_short = window.height <= 512.0 and window.height < window.width
  if is_short {
    expect card.width * card.height * 3.0 <= window.width * window.height
  }

  for k, box in boxes {
    expect is_inside(box, window) and not boxes[..k].any(other => other.overlaps(box))
  }

  // The ring, the name, two buttons, the sentence, two bars with their words, and the legend.
  parts = seen.tab.bounding_boxes(css("aside :is(.who > *, .doing, .result, .milk > *, li)"))
  expect parts.size == 14 + seen.tab.count(css(".result"))
    and not seen.tab.overflows_horizontally(css("aside, aside :is(h2, p, span, b, li, button)"))
  for k, part in parts {
    expect is_inside(part, card) and not parts[..k].any(other => other.overlaps(part))
  }
}

// The smallest short windows and the tallest, and others at random.
pub fn short_windows() -> List<(Int, Int)> {
  var rng = random.new(1)
  var windows: List<(Int, Int)> = [(480, 260), (568, 260), (768, 512), (769, 260), (1000, 512)]
  for _ in 0..15 { windows.push((520 + rng.below(481), 260 + rng.below(253))) }
  windows
}
