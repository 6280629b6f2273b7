// Finding room for an arrow at the window's edge, in whole CSS pixels.

// An arrow is a square with this side. It keeps `gap` from the edge, and from anything else.
pub const side = 48
const gap = 4

// A place in the window, from its top left corner.
pub data Pixel { x: Int, y: Int }

pub data Box { left: Int, top: Int, right: Int, bottom: Int }

pub fn box_around(middle: Pixel) -> Box {
  half = side / 2
  Box {
    left: middle.x - half,
    top: middle.y - half,
    right: middle.x + half,
    bottom: middle.y + half,
  }
}

// The middle of an arrow that's at the edge lies on the outline of this box.
pub fn track(width: Int, height: Int) -> Box {
  inset = side / 2 + gap
  Box {
    left: inset,
    top: inset,
    right: max(width - inset, inset),
    bottom: max(height - inset, inset),
  }
}

pub fn Box.nearest(self, to: Pixel) -> Pixel {
  Pixel { x: min(max(to.x, @left), @right), y: min(max(to.y, @top), @bottom) }
}

fn Box.has_on_outline(self, at: Pixel) -> Bool {
  @nearest(at) == at and (at.x == @left or at.x == @right or at.y == @top or at.y == @bottom)
}

// An arrow whose middle is inside this is too close to the box.
fn Box.berth(self) -> Box {
  reach = side / 2 + gap
  Box { left: @left - reach, top: @top - reach, right: @right + reach, bottom: @bottom + reach }
}

fn Box.surrounds(self, at: Pixel) -> Bool { @left < at.x < @right and @top < at.y < @bottom }

// The place on `along`'s outline that's nearest to `wanted`, and where an arrow is clear of all
// that's `taken`. It's none if there's no such place.
pub fn nearest_clear(wanted: Pixel, along: Box, taken: [Box]) -> Pixel? {
  claim if result is some(at) {
    along.has_on_outline(at) and every box in taken { keeps_off(at, box) }
  }

  claim if along.has_on_outline(wanted) and (every box in taken { keeps_off(wanted, box) }) {
    result is not none
  }

  // That place is level with the wanted one, or else against something, in each direction.
  berths = taken.map(box => box.berth())
  xs = [wanted.x, along.left, along.right].list() + berths.flat_map(box => [box.left, box.right])
  ys = [wanted.y, along.top, along.bottom].list() + berths.flat_map(box => [box.top, box.bottom])
  xs
    .flat_map(x => ys.map(y => Pixel { x, y }))
    .filter(at => along.has_on_outline(at) and not berths.any(box => box.surrounds(at)))
    .min_by(at => (at.x - wanted.x).pow(2) + (at.y - wanted.y).pow(2))
}

// There are four pixels between the box and an arrow whose middle is there.
spec fn keeps_off(at: Pixel, box: Box) -> Bool {
  at.x + 28 <= box.left or box.right <= at.x - 28 or at.y + 28 <= box.top or box.bottom <= at.y - 28
}
