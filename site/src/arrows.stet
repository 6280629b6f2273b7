// The arrows that point to a followed family, when it's outside the window.
import shading { Camera2d, Vec2, vec2 }
import ./camera { Camera }
import ./colony/world { World }
import ./edge { Box, Pixel }
import ./rules/family { Family }

pub type Seal = pup | mother

// `meters` is how far the seal is from the middle of the view. `radians` is the way to it from the
// arrow's own `middle`, clockwise from the right.
pub data Arrow { key seal: Seal, meters: Int, middle: Pixel, radians: F32 }

// The pup comes first, so it's the mother's arrow that gives way.
pub fn of_family(colony: World, id: Family, lens: Camera, panels: [Box]) -> List<Arrow> {
  spec parent = colony.mothers.find(id)
  spec are_together = parent is some(one) and one.errand is :nursing | :napping
  spec pup_has_one = (are_together or colony.mothers.guided() != id)
    and is_outside(colony.pups.all[id].body.at, lens.view())
  spec she_has_one =
    parent is some(one) and not are_together and is_outside(one.body.at, lens.view())
  claim result.count(arrow => arrow.seal == :pup) == (if pup_has_one { 1 } else { 0 })
  claim result.count(arrow => arrow.seal == :mother) == (if she_has_one { 1 } else { 0 })

  // Each is worked out from where that very seal is.
  claim every arrow in result {
    match arrow.seal {
      :pup => arrow.leads_to(colony.pups.all[id].body.at, lens)
      :mother => parent is some(one) and arrow.leads_to(one.body.at, lens)
    }
  }

  // No arrow spoils a game of Guide.
  claim if colony.mothers.guided() == id and parent?.search.recognized != id {
    every arrow in result { arrow.seal == :mother }
  }

  var arrows = List<Arrow>()
  if not colony.mothers.is_pup_secret(id) {
    point_out(edit arrows, :pup, colony.pups.all[id].body.at, lens, panels)
  }

  if colony.mothers.find(id) is some(one) and not one.is_with_pup() {
    point_out(edit arrows, :mother, one.body.at, lens, panels)
  }

  arrows
}

// While she's guided and not with her pup, the pups could be anywhere, and the arrows wouldn't
// move.
pub proof fn give_nothing_away(a: World, b: World, id: Family, lens: Camera, panels: [Box]) {
  require identical(a.mothers, b.mothers) and a.mothers.guided() == id
  require not (a.mothers.find(id) is some(one) and one.is_with_pup())
  claim identical(of_family(a, id, lens, panels), of_family(b, id, lens, panels))
}

spec fn is_outside(at: Vec2, view: Camera2d) -> Bool {
  not (view.top_left.x <= at.x <= view.top_left.x + view.size.x)
    or not (view.top_left.y <= at.y <= view.top_left.y + view.size.y)
}

spec fn Arrow.leads_to(self, at: Vec2, lens: Camera) -> Bool {
  aim = at - lens.place_under(vec2(F32(@middle.x), F32(@middle.y)))
  @meters == (at - lens.center).length().round().to_int_clamped()
    and identical(@radians, aim.y.atan2(aim.x))
}

fn is_in_view(at: Vec2, view: Camera2d) -> Bool {
  (first, last) = (view.top_left, view.top_left + view.size)
  first.x <= at.x <= last.x and first.y <= at.y <= last.y
}

// Adds an arrow for a seal, if the middle of its body is outside the window.
fn point_out(edit arrows: List<Arrow>, seal: Seal, at: Vec2, lens: Camera, panels: [Box]) {
  if is_in_view(at, lens.view()) { return }

  middle = room_toward(at, lens, panels, arrows.map(other => edge.box_around(other.middle)))
  aim = at - lens.place_under(vec2(F32(middle.x), F32(middle.y)))
  meters = rounded((at - lens.center).length())
  arrows.push(Arrow { seal, meters, middle, radians: aim.y.atan2(aim.x) })
}

fn room_toward(at: Vec2, lens: Camera, panels: [Box], others: [Box]) -> Pixel {
  share = (at - lens.center) / lens.view().size
  crossing = lens.window / 2 * (share / share.max_abs_component() + 1)
  window = whole(lens.window)
  track = edge.track(window.x, window.y)
  wanted = track.nearest(whole(crossing))

  // In a window so small that the panels leave no room, it's better over one than missing.
  edge.nearest_clear(wanted, track, panels + others)
    else edge.nearest_clear(wanted, track, others)
    else wanted
}

fn whole(pixel: Vec2) -> Pixel { Pixel { x: rounded(pixel.x), y: rounded(pixel.y) } }

fn rounded(number: F32) -> Int { number.round().to_int_clamped() }
