import shading { vec2 }
import ../helpers/stage { Stage, far_off, home, seeker }
import ./mother { Mother }

// Only this file may write a World's fields, so a Stage sets its scene through these three.
pub fn calm_beach(mother: Family) -> World {
  milk = Milk(List.filled(family_count, 100))
  World { ..World(1), mothers: Mothers([mother]), milk, calm_left: 10_000 }
}

pub fn pups_to_place(edit colony: World) -> edit Pups { colony.pups }

pub fn start_another_game(edit colony: World, mother: Family, take score: Score) {
  (colony.score, colony.mothers) = (score, Mothers([mother]))
  colony.guide_next()
}

fn World.run(edit self, seconds: Int) {
  for _ in 0..seconds * 60 { @step(step_seconds) }
}

// The share of the pups who were near a place that have since moved more than two meters.
fn percent_moved(before: World, after: World, near: Vec2) -> Int {
  watched = before.pups.near(near, 2.5)
  watched.count(id => not after.pups.all[id].body.is_within(2, before.pups.all[id].body.at)) * 100
    / watched.size
}

test "surf shuffles the pups in its way, wipes the tracks there, and leaves the rest alone" {
  before = World.under_way()
  (target, elsewhere) = (vec2(30, 26), vec2(47, 28))
  var colony = copy before
  _ = colony.send_surf(target - vec2(0, 3))
  colony.run(3)
  old_marks = before.tracks.marks.map(mark => mark.to).filter(at => (at - target).length() < 3)
  expect old_marks.size > 0 and not colony.tracks.marks.any(mark => old_marks.has(mark.to))
  colony.run(4)
  expect percent_moved(before, colony, target) > 60
    and percent_moved(before, colony, elsewhere) < 20
}

test "a bull scatters the pups in his way, and leaves the rest alone" {
  before = World.under_way()
  var colony = copy before
  colony.send_bull(vec2(28, 27))
  colony.run(10)
  expect percent_moved(before, colony, vec2(30, 26)) > 60
    and percent_moved(before, colony, vec2(47, 29)) < 20
}

test "a summoned mother comes at once, and only once" {
  var colony = World.under_way()
  id = colony.mothers.at_sea[1000]
  for _ in 0..2 {
    colony.summon_mother(id)
    colony.step(step_seconds)
    expect colony.mothers.ashore.count(one => one.id() == id) == 1
      and not colony.mothers.at_sea.has(id)
  }
}

// Chance picks between a wave and a bull, and about one beach in 200 draws only waves for five
// minutes. So one of these six may, whichever course the colony takes.
test "within five minutes, a beach that's left alone has waves, and a bull who strolls" {
  set_time_limit(3m)
  var with_a_stroll = 0
  for seed in 1..=6 {
    var colony = World(seed), waves = 0
    for _ in 0..3000 {
      colony.step(0.1)
      waves += colony.surges.count(surge => surge.age < 0.15)
    }

    expect 2 <= waves <= 15
    if colony.bulls.any(one => one.body.stride > 3) { with_a_stroll += 1 }
  }

  expect with_a_stroll >= 5
}

// Nothing runs here but the stirring, so how the seals move can't change what's drawn.
test "a bull is sent strolling within five minutes on nearly every beach" {
  fresh = World(1)
  var colony = copy fresh, with_a_stroll = 0, strollers = Set<Int>()
  for _ in 0..1000 {
    (colony.calm_left, colony.bulls, colony.surges) = (fresh.calm_left, fresh.bulls, [])
    for _ in 0..300 { colony.stir(1) }
    if colony.bulls.find_where(one => one.goal is not none) is some(stroller) {
      with_a_stroll += 1
      strollers.add(stroller)
    }
  }

  expect with_a_stroll > 985 and strollers.size == 3
}

test "a pup that bolts from its mother's side digests nothing while she's still there" {
  var colony = World.under_way()
  id = colony.mothers.ashore.filter(one => one.errand == :nursing)[0].id()
  between_them = colony.milk.loads[id] + colony.milk.bellies[id]
  colony.pups.all[id].flee_from(vec2(0, 0), edit colony.rng)
  colony.digesting = id
  colony.step(step_seconds)
  expect colony.milk.loads[id] + colony.milk.bellies[id] == between_them
}

test "a full pup that bolts during their nap doesn't set her searching again" {
  var colony = World(1)
  colony.milk = Milk(List.filled(family_count, milk.belly_size))
  while not colony.mothers.ashore.any(one => one.errand == :napping) { colony.step(step_seconds) }
  id = colony.mothers.ashore.filter(one => one.errand == :napping)[0].id()
  colony.pups.all[id].flee_from(vec2(0, 0), edit colony.rng)
  colony.digesting = id
  while colony.mothers.find(id)?.errand == :napping { colony.step(step_seconds) }
  expect colony.mothers.find(id)?.errand == :leaving and colony.milk.loads[id] > 0
}

fn World.run_until(edit self, id: Family, has_happened: fn(Mother?) -> Bool) {
  while not has_happened(@mothers.find(id)) { @step(0.1) }
}

test "her next visit from the sea starts where their last reunion was" {
  var colony = World(1)
  id = colony.mothers.at_sea[0]
  (first_place, strayed_to) = (vec2(36, 26), vec2(30, 22))
  (colony.pups.all[id].meeting_place, colony.pups.all[id].body.at) = (first_place, strayed_to)
  colony.pups.all[id].hold_still(1000)
  colony.run_until(id, one => one?.errand == :calling)
  expect colony.mothers.find(id) is some(one) and one.body.is_within(1, first_place)

  colony.run_until(id, one => one is none)
  colony.pups.all[id].body.at = vec2(44, 18)
  colony.summon_mother(id)
  colony.run_until(id, one => one?.errand == :calling)
  expect colony.mothers.find(id) is some(one) and one.body.is_within(1, strayed_to)
}

test "a ninth wave is refused, whoever sends it, until one of the eight has ebbed" {
  var colony = World(1)
  _ = colony.send_surf(vec2(1, 34))
  for x in 2..=9 { _ = colony.send_surf(vec2(F32(x), 5)) }
  for _ in 0..20 { colony.stir(100) }
  expect colony.surges.map(surge => surge.x) == [1, 2, 3, 4, 5, 6, 7, 8]

  // The first is the shortest. It's still sliding back after six seconds, and is over after seven.
  colony.run(6)
  _ = colony.send_surf(vec2(10, 5))
  colony.run(1)
  for x in 11..=12 { _ = colony.send_surf(vec2(F32(x), 5)) }
  expect colony.surges.map(surge => surge.x) == [1, 2, 3, 4, 5, 6, 7, 8, 11]
}

// The farthest that any pup is carried in one step of the surf that's running.
fn World.longest_carry(take self) -> F32 {
  were_at = @pups.all.map(one => one.body.at)
  @run_surf(step_seconds)
  List.filled_by(family_count, id => (@pups.all[id].body.at - were_at[id]).length()).max() else 0
}

test "eight waves on one spot carry the pups no faster than one does" {
  wave = Surge { ..Surge.toward(vec2(36, 8)), age: 1 }
  one = World { ..World(1), surges: [wave] }.longest_carry()
  eight = World { ..World(1), surges: List.filled(8, wave) }.longest_carry()
  expect 0.03 < eight <= one
}

// A wave in the middle of the beach, where any two may overlap.
data Wave { x: u8, y: u8, age: u8 }
type Waves = List<Wave> where it.size <= 8

fn Wave.surge(self) -> Surge {
  Surge { ..Surge.toward(vec2(32 + F32(@x) / 32, F32(@y) / 8)), age: F32(@age % 64) / 8 }
}

// Where each pup and mother is after one step of these waves.
fn World.places_after(take self, waves: [Wave]) -> List<Vec2> {
  @surges = waves.map(wave => wave.surge())
  @run_surf(step_seconds)
  @pups.all.map(one => one.body.at) + @mothers.ashore.map(one => one.body.at)
}

test "however waves overlap, each seal is carried just as one of them would carry it" (
  waves: Waves,
) {
  set_time_limit(3m)
  var colony = World(1)
  for id in 0..10 {
    colony.mothers.ashore.push(Mother(id, vec2(36, 20), 36))
    colony.mothers.ashore[id].body.at = vec2(36, 10 + F32(id) * 3)
  }

  still = colony.places_after([])
  alone = waves.map(wave => colony.places_after([wave]))
  for seal, at in colony.places_after(waves) {
    choices = alone.map(places => places[seal])
    expect choices.has(at) or (waves.is_empty() and at == still[seal])
  }
}

test "she keeps her rejections through two partings, adds to them, and lands again with none" {
  set_time_limit(3m)
  var stage = Stage(3)
  (first_three, fourth) = (stage.strangers[..3].list(), stage.strangers[3])
  stage.run_until(now => now.card().load == 800)
  expect stage.visited == first_three + [seeker]

  met_at = stage.her().meeting_place
  stage.part_them(met_at + vec2(2.2, 0))
  expect stage.card().rejected == 3 and stage.her().search.rejected == first_three

  stage.put(fourth, met_at + vec2(1, 0))
  stage.run_to(:calling)
  expect stage.her().body.is_within(1, met_at)
  expect first_three.all(pup => stage.colony.pups.all[pup].since_cry < 0.1)
  stage.run_until(now => now.card().load == 500)
  expect stage.visited == [fourth, seeker]

  stage.part_them(stage.her().body.at + vec2(0, -2.2))
  expect (stage.card().rejected, stage.card().load) == (4, 500)
  stage.run_to(:leaving)
  expect stage.visited == [seeker] and (stage.card().rejected, stage.card().load) == (4, 0)

  stage.run_until(now => now.card().load == 1200)
  expect stage.card().rejected == 0
}

test "a parted pup that's put back at her side gets nothing until her sniff is over" {
  set_time_limit(3m)
  var stage = Stage(1)
  stage.run_until(now => now.card().load == 800)
  at_her_side = stage.colony.pups.all[seeker].body.at
  stage.part_them(far_off)
  stage.put(seeker, at_her_side)
  stage.run_to(:sniffing(seeker))
  stage.run_until(now => not now.her().is_sniffing())
  expect stage.her().errand == :nursing and stage.card().load == 800
  stage.run_until(now => now.card().load == 799)
}

test "after a parting she has a fresh 75 seconds, and forgets only when she has rested" {
  set_time_limit(3m)
  var stage = Stage(5)
  five = stage.strangers[..5].list()
  stage.run_to(:sniffing(seeker))
  stage.colony.mothers.ashore[0].searched = 69.2
  stage.run_until(now => now.card().load == 800)
  stage.part_them(far_off)
  stage.run_to(:calling)
  called_at = stage.colony.time

  stage.run_to(:resting)
  expect 75.0 < stage.colony.time - called_at < 90.0
  expect stage.visited.is_empty() and stage.her().search.rejected == five

  stage.run_until(now => now.her().errand != :resting)
  expect stage.card().rejected == 0
  stage.run_until(now => now.card().rejected == 5)
  expect stage.visited.sorted() == five
}

test "answers that she hadn't checked before a meal aren't left over after a parting" {
  set_time_limit(3m)
  var stage = Stage(0)
  stage.put(seeker, home - vec2(0, 1))
  stage.put(stage.strangers[0], home - vec2(0, 2.5))
  stage.run_until(now => now.card().load == 800)
  expect stage.her().search.leads == [stage.strangers[0]]
  stage.part_them(far_off)
  expect stage.her().errand == :returning and stage.her().search.leads.is_empty()
}

test "a wave and a bull that are sent past the beach's edges leave every seal on it" {
  target = each(vec2(F32(-3), 20), vec2(75, -9), vec2(-150, -30), vec2(220, 70))
  var colony = World.under_way(tenths: 150)
  expect colony.send_surf(target)
  colony.send_bull(target)
  for _ in 0..100 { colony.step(0.1) }
  places = colony.pups.all.map(one => one.body.at)
    + colony.mothers.ashore.map(one => one.body.at)
    + colony.bulls.map(one => one.body.at)
  expect places.all(at => 0 < at.x < 72 and 0 < at.y < 48)
}
