// The arrows that point to a followed family, when it's outside the window.
import shading { Camera2d, Vec2, vec2 }
import ./camera { Camera }
import ./colony/world { World }
import ./edge { Box, Pixel }
import ./rules/family { Family }

pub type Seal = pup | mother

// `meters` is how far the seal is from the middle of the view. `radians` is the way to it from the
// arrow's own `middle`, clockwise from the right.
pub data Arrow { key seal: Seal, meters: Int, middle: Pixel, radians: F32 }

// `at` is the middle of its body.
data Target { seal: Seal, at: Vec2 }

pub fn of_family(colony: World, id: Family, lens: Camera, panels: [Box]) -> List<Arrow> {
  var arrows = List<Arrow>()
  for target in targets(colony, id, lens.view()) {
    others = arrows.map(arrow => edge.box_around(arrow.middle))
    arrows.push(target.arrow(lens, panels, others))
  }

  arrows
}

// The pup comes first, so it's the mother's arrow that gives way.
fn targets(colony: World, id: Family, view: Camera2d) -> List<Target> {
  var found = List<Target>()
  is_with_pup = colony.mothers.find(id) is some(one) and one.is_with_pup()

  // Nothing may tell where a guided mother's pup is, until she has smelled it.
  if is_with_pup or colony.mothers.guided() != id {
    found.push(Target { seal: :pup, at: colony.pups.all[id].body.at })
  }

  if not is_with_pup and colony.mothers.find(id) is some(one) {
    found.push(Target { seal: :mother, at: one.body.at })
  }

  found.filter(target => not is_in_view(target.at, view))
}

fn is_in_view(at: Vec2, view: Camera2d) -> Bool {
  (first, last) = (view.top_left, view.top_left + view.size)
  first.x <= at.x <= last.x and first.y <= at.y <= last.y
}

fn Target.arrow(self, lens: Camera, panels: [Box], others: [Box]) -> Arrow {
  way = @at - lens.center
  share = way / lens.view().size
  crossing = lens.window / 2 * (share / share.max_abs_component() + 1)
  window = whole(lens.window)
  track = edge.track(window.x, window.y)
  wanted = track.nearest(whole(crossing))

  // In a window so small that the panels leave no room, it's better over one than missing.
  middle = edge.nearest_clear(wanted, track, panels + others)
    else edge.nearest_clear(wanted, track, others)
    else wanted

  aim = @at - lens.place_under(vec2(F32(middle.x), F32(middle.y)))
  Arrow { seal: @seal, meters: rounded(way.length()), middle, radians: aim.y.atan2(aim.x) }
}

fn whole(pixel: Vec2) -> Pixel { Pixel { x: rounded(pixel.x), y: rounded(pixel.y) } }

fn rounded(number: F32) -> Int { number.round().to_int_clamped() }
