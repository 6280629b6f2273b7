// All of the pups, and how they make room for each other.
import random { Rng }
import shading { Vec2, direction, vec2 }
import ../rules/family { Family, family_count }
import ./beach
import ./body { between }
import ./crowd { Crowd }
import ./pup { Pup }

const elbow_room: F32 = 0.52

// Looking at neighbors is most of the work, so each pup only does it once in this many steps.
const shifts = 4

// `all` has one pup for each family, in order.
pub type Pups { pub all: List<Pup>, grid: Crowd, shift: Int = 0 }

pub fn Pups.new(edit rng: Rng) -> Pups {
  var pups = Pups {
    all: List.filled_by(family_count, _ => Pup(sheltered_place(edit rng), edit rng)),
    grid: Crowd(),
  }

  pups.refile()
  pups
}

fn sheltered_place(edit rng: Rng) -> Vec2 {
  loop {
    at = vec2(between(edit rng, 0, beach.size.x), between(edit rng, 0, beach.size.y))
    if beach.on_sand(at) == at and between(edit rng, -0.03, 1) < beach.shelter(at) { return at }
  }
}

pub fn Pups.step(edit self, edit rng: Rng, seconds: F32) {
  @shift = (@shift + 1) % shifts
  if @shift == 0 { @refile() }
  for id in @shift..family_count by shifts { @all[id].jostle = @pressure_on(id) }
  for edit one in @all { one.step(edit rng, seconds) }
}

fn Pups.refile(edit self) { @grid.refile(id => @all[id].body.at) }

// A gentle pressure is ignored, so that a heap of pups comes to rest.
fn Pups.pressure_on(self, id: Family) -> Vec2 {
  if @all[id].is_with_mother() { return Vec2.zero() }
  at = @all[id].body.at
  var pressure = Vec2.zero()
  @grid.each_near(at, elbow_room, other => {
    if other != id and @all[other].body.is_within(elbow_room, at) {
      away = at - @all[other].body.at
      pressure += (away.normalize() else direction(F32(id))) * ((elbow_room - away.length()) * 4)
    }
  })

  if pressure.length_squared() < 0.01 { Vec2.zero() } else { pressure }
}

pub fn Pups.near(self, at: Vec2, radius: F32) -> List<Family> {
  var found = List<Family>()
  @grid.each_near(at, radius, id => {
    if @all[id].body.is_within(radius, at) { found.push(id) }
  })

  found
}

// Pups make way for a grown seal, unless they're lying with their mothers or being sniffed.
pub fn Pups.nudge_from(edit self, at: Vec2, radius: F32, seconds: F32) {
  for id in @near(at, radius) {
    edit one = @all[id]
    away = one.body.at - at
    if not one.is_with_mother() and not one.is_holding_still() {
      one.push(away.normalize_or_zero() * (min((radius - away.length()) * 9, 1.6) * seconds))
    }
  }
}
