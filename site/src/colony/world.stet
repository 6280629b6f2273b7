// The whole colony. It knows nothing of the page or the GPU.
import random { Rng }
import shading { Vec2, vec2 }
import ../rules/family { Family, family_count }
import ../rules/milk { Belly, Milk }
import ./beach
import ./body { any_direction, between }
import ./bull { Bull }
import ./mothers { Mothers }
import ./pups { Pups }
import ./reunions { Reunions }
import ./score { Score }
import ./surf { Surge }
import ./tracks { Tracks }
import ./upheaval

pub const step_seconds: F32 = 1.0 / 60
pub const opening_tenths = 600
const most_surges = 8

// The pups take turns to digest, and `digesting` is the one whose turn is next. `calm_left` counts
// down the seconds until the beach is stirred by itself.
pub type World {
  pub readonly pups: Pups,
  pub readonly mothers: Mothers,
  pub readonly milk: Milk,
  pub readonly tracks: Tracks = Tracks(),
  pub readonly reunions: Reunions = Reunions(),
  pub readonly score: Score = Score(),
  pub readonly surges: List<Surge> = [],
  pub readonly bulls: List<Bull> = [Bull(vec2(13, 22)), Bull(vec2(41, 23)), Bull(vec2(59, 18))],
  pub readonly time: F64 = 0.0,
  digesting: Family = 0,
  calm_left: F32 = 80,
  rng: Rng,
}
  claim @mothers.all_heed_their_noses()
  claim @mothers.are_each_in_one_place()
  claim every method { @mothers.all_remember(old @mothers) }
  claim every method except [guide_next, steer, hand_back] { @mothers.all_obey(old @mothers) }

// The mothers who have been away longest come back first, so theirs are the hungriest pups.
pub fn World.new(seed: Int) -> World {
  var rng = random.new(seed)
  var order: List<Family> = List.filled_by(family_count, id => id)
  rng.shuffle(edit order)
  var bellies: List<Belly> = List.filled(family_count, 0)
  for place, id in order { bellies[id] = 50 + place * milk.full_load / family_count }

  World { pups: Pups(edit rng), mothers: Mothers(order), milk: Milk(bellies), rng }
}

// The colony as a viewer first finds it. Its first minute is run in long steps, to be quick.
pub fn World.under_way(tenths: Int = opening_tenths) -> World {
  var colony = World(1)
  for _ in 0..tenths { colony.step(0.1) }
  colony
}

pub fn World.step(edit self, seconds: F32) {
  // No pup gains a drop that its own mother didn't lose. The next to land fills up at sea.
  claim every id in 0..family_count {
    id == old @mothers.at_sea.first()
      or @milk.bellies[id] + @milk.loads[id] <= (old @milk.bellies)[id] + (old @milk.loads)[id]
  }

  @time += seconds
  @stir(seconds)
  @run_surf(seconds)
  @run_bulls(seconds)
  @mothers.step(edit @pups, edit @milk, edit @rng, seconds)
  @pups.step(edit @rng, seconds)
  @reunions.step(@mothers, seconds)
  if @mothers.guided_ashore() is some(one) { @score.watch(one, @time) }
  @digest(seconds)
  @leave_tracks(seconds)
}

// Now and then a small wave comes, or a bull takes a stroll, without being sent.
fn World.stir(edit self, seconds: F32) {
  @calm_left -= seconds
  if @calm_left > 0 { return }

  @calm_left = between(edit @rng, 12, 30)
  edit stroller = @bulls[@rng.below(@bulls.size)]
  if stroller.goal is none and @rng.chance(0.4) {
    stroller.send_to(stroller.body.at + any_direction(edit @rng) * 6)
  } else {
    _ = @send_surf(vec2(between(edit @rng, 0, beach.size.x), between(edit @rng, 30, 34)))
  }
}

pub fn World.summon_mother(edit self, id: Family) { @mothers.summon(id) }

pub fn World.note_followed(edit self, id: Family) { @mothers.note_followed(id) }

pub fn World.guide_next(edit self) {
  @mothers.guide_next()
  @score.start_over(@mothers.guided())
}

// Returns true, and changes nothing, if the tap meant a pup that the guided mother has ruled out.
pub fn World.steer(edit self, place: Vec2) -> Bool { @mothers.steer(place, @pups) }

// The guided mother searches on by herself, with her rejections, her answers and her clock.
pub fn World.hand_back(edit self) {
  @mothers.hand_back()
  @score.start_over(none)
}

// The sea has only so many waves to give at once. Returns false if it had none.
pub fn World.send_surf(edit self, target: Vec2) -> Bool {
  spec has_room = (old @surges).count(surge => surge.ebb() < 1) < 8
  claim result == has_room
  claim if has_room {
    identical(@surges, old @surges + [Surge.toward(target)])
  } else {
    identical(@surges, old @surges)
  }

  if @surges.count(surge => surge.ebb() < 1) >= most_surges { return false }
  @surges.push(Surge.toward(target))
  true
}

fn World.run_surf(edit self, seconds: F32) {
  for edit surge in @surges { surge.age += seconds }
  running = @surges.filter(surge => surge.ebb() < 1)
  if not running.is_empty() { upheaval.wash(running, edit @pups, edit @mothers, seconds) }
  for surge in running { @tracks.wash(surge) }
  @surges.retain(surge => surge.wetness() > 0)
}

// The nearest bull goes.
pub fn World.send_bull(edit self, target: Vec2) {
  @bulls.sort_by(one => (one.body.at - target).length())
  @bulls[0].send_to(target)
}

fn World.run_bulls(edit self, seconds: F32) {
  bull.keep_apart(edit @bulls, seconds)
  for edit one in @bulls {
    one.step(seconds)
    upheaval.barge(one, edit @pups, edit @mothers, edit @rng, seconds)
    @tracks.extend(edit one.body, depth: 0.7, width: 2, mother: none)
  }
}

// A walk to or from the sea marks the sand lightly, so that the loops of the searches stand out.
fn World.leave_tracks(edit self, seconds: F32) {
  @tracks.weather(seconds)
  for edit one in @mothers.ashore {
    depth: F32 = if one.is_searching() { 1 } else { 0.3 }
    id = one.id()
    @tracks.extend(edit one.body, depth, width: 0.55, mother: id)
  }
}

// The colony digests milk about as fast as the mothers bring it. A pup waits until its mother has
// left its side, even if it has bolted, so that a viewer can add up a meal.
fn World.digest(edit self, seconds: F32) {
  claim @milk.loads == old @milk.loads and @milk.made == old @milk.made
  claim every id in 0..family_count { @milk.bellies[id] <= (old @milk.bellies)[id] }
  claim every one in @mothers.ashore {
    if one.is_with_pup() { @milk.bellies[one.id()] == (old @milk.bellies)[one.id()] }
  }

  together =
    @mothers.ashore.filter_map(one => if one.is_with_pup() { some(one.id()) } else { none })
  milliliters = (mothers.arrivals_a_second * F32(milk.full_load) * seconds).round()
  for _ in 0..milliliters.to_int_clamped() {
    if not together.has(@digesting) { @milk.digest(@digesting) }
    @digesting = (@digesting + 1) % family_count
  }
}
