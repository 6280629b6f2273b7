import shading { Vec2, direction, sqrt }
import ./body { Body, any_direction }
import ./bull { Bull }
import ./pup { Pup }
import ./surf { Surge }
import ./upheaval

const step_seconds: F32 = 1.0 / 60

// The pup that the mothers come to sniff. Its own mother has the same number.
const wanted: Family = 7

// A beach that nothing stirs by itself. `sniffers` gains a mother each time that she begins to
// sniff the wanted pup.
data Scene { parents: Mothers, young: Pups, supply: Milk, rng: Rng, sniffers: List<Family> = [] }

fn Scene.new(pup_at: Vec2, neighbors: Int) -> Scene {
  var rng = random.new(1), young = Pups(edit rng)
  for k in 0..=neighbors {
    offset = direction(F32(k) * 2.4) * (sqrt(F32(k)) * 0.22)
    young.all[wanted + k].body.at = beach.on_sand(pup_at + offset)
  }

  Scene { parents: Mothers([]), young, supply: Milk(List.filled(family_count, 0)), rng }
}

// She has heard the wanted pup, and is walking up to it from `offset` away.
fn Scene.add_mother(edit self, id: Family, offset: Vec2) {
  pup_at = @young.all[wanted].body.at
  var one = Mother(id, pup_at, 0)
  one.body = Body { at: pup_at + offset, facing: offset.normalize_or_zero() * -1, speed: 1.7 }
  one.keep_footing()
  one.search.hear(wanted)
  one.begin(:approaching(wanted))
  @supply.refill(id)
  @parents.ashore.push(one)
}

fn Scene.run(edit self, seconds: Int) {
  for _ in 0..seconds * 60 { @step() }
}

fn Scene.step(edit self) {
  errands = @parents.ashore.map(one => one.errand)
  @parents.step(edit @young, edit @supply, edit @rng, step_seconds)
  @young.step(edit @rng, step_seconds)
  for k, one in @parents.ashore {
    if one.errand == :sniffing(wanted) and errands[k] != one.errand { @sniffers.push(one.id()) }
  }
}

fn Scene.has_ruled_it_out(self, id: Family) -> Bool {
  @parents.find(id) is some(one) and one.search.rejected.has(wanted)
}

test "one sniff rules out a stranger that's lying with its mother, and its meal goes on" {
  var scene = Scene(vec2(36, 20), 0)
  scene.add_mother(wanted, vec2(-1.5, 0))
  scene.run(4)
  expect scene.young.all[wanted].is_with_mother()
  scene.add_mother(100, direction(F32(each(0..6))) * 2.5)
  scene.run(4)
  expect scene.sniffers == [wanted, 100] and scene.has_ruled_it_out(100)
  scene.run(15)
  expect scene.sniffers == [wanted, 100] and scene.supply.bellies[wanted] == 1200
}

test "one sniff finds her own pup in a thick crowd beside a boulder, and it drinks" {
  var scene = Scene(vec2(7.4, 14.8), 40)
  scene.add_mother(wanted, each(vec2(0, -1.5), vec2(-1.5, 0), vec2(0, 1.5), vec2(1, 1.1)))
  scene.run(6)
  expect scene.sniffers == [wanted] and scene.supply.bellies[wanted] > 0
}

test "two mothers who reach a stranger together each rule it out with one sniff" {
  var scene = Scene(vec2(36, 20), 0)
  scene.add_mother(100, vec2(1.4, 0))
  scene.add_mother(101, each(vec2(1.4, 0.2), vec2(1.6, 0), vec2(0, 1.4), vec2(-2, 0)))
  scene.run(4)
  expect scene.sniffers.sorted() == [100, 101]
  expect scene.has_ruled_it_out(100) and scene.has_ruled_it_out(101)
}

test "a wave or a bull can break off a sniff, and then she tries that pup again" {
  is_wave = each(true, false)
  wave = Surge { ..Surge.toward(vec2(36, 10)), age: 2 }
  brute = Bull { ..Bull(vec2(36, 21)), goal: vec2(36, 10) }
  var scene = Scene(vec2(36, 20), 0)
  scene.add_mother(100, vec2(0, 1.3))
  scene.step()
  while scene.parents.ashore[0].is_sniffing() {
    if is_wave {
      upheaval.wash([wave], edit scene.young, edit scene.parents, step_seconds)
    } else {
      upheaval.barge(brute, edit scene.young, edit scene.parents, edit scene.rng, step_seconds)
    }

    scene.step()
  }

  expect scene.sniffers == [100] and not scene.has_ruled_it_out(100)
  scene.run(8)
  expect scene.sniffers == [100, 100] and scene.has_ruled_it_out(100)
}

table Site    | at: Vec2 {
  open_sand   | vec2(36, 20)
  boulder     | vec2(7.4, 14.8)
  waters_edge | vec2(36, 45)
  corner      | vec2(0, 0)
}

type Neighbors = Int where 0 <= it <= 40

// Where a mother comes from.
data Approach { bearing: u8, distance: u8 }
type Strangers = List<Approach> where it.size <= 4

fn Approach.offset(self) -> Vec2 { direction(F32(@bearing)) * (0.8 + F32(@distance % 32) / 10) }

test "however mothers crowd in on a pup, each sniffs it once, and it has its whole meal" (
  site: Site,
  neighbors: Neighbors,
  own: Approach?,
  strangers: Strangers,
) {
  set_time_limit(3m)
  var scene = Scene(site.at, neighbors)
  if own is some(approach) { scene.add_mother(wanted, approach.offset()) }
  for k, approach in strangers { scene.add_mother(100 + k, approach.offset()) }
  scene.run(30)
  for k in 0..strangers.size { expect scene.has_ruled_it_out(100 + k) }
  expect scene.sniffers.sorted() == scene.parents.ashore.map(one => one.id())
  expect scene.supply.bellies[wanted] == (if own is none { 0 } else { 1200 })
}

// The colony's first minute runs in the longer steps. Only the wanted pup moves, to be quick.
test "a sniff settles however she runs up against a boulder or a sleeping bull" {
  seconds: F32 = each(step_seconds, 0.1)
  sleeper = Bull(vec2(41, 23))
  obstacle = each(vec2(9, 14), sleeper.body.at)
  var scene = Scene(obstacle + vec2(0, 2), 0), sniffs = 0
  for _ in 0..2000 {
    scene.parents.ashore.clear()
    scene.young.all[wanted] =
      Pup(obstacle + vec2(0, between(edit scene.rng, 1.8, 2.2)), edit scene.rng)
    scene.add_mother(100, any_direction(edit scene.rng) * between(edit scene.rng, 0.4, 1.4))
    scene.parents.ashore[0].body.turn(between(edit scene.rng, -1.2, 1.2))
    scene.parents.step(edit scene.young, edit scene.supply, edit scene.rng, seconds)
    if not scene.parents.ashore[0].is_sniffing() { continue }

    while scene.parents.ashore[0].is_sniffing() {
      scene.young.all[wanted].step(edit scene.rng, seconds)
      upheaval.barge(sleeper, edit scene.young, edit scene.parents, edit scene.rng, seconds)
      scene.parents.step(edit scene.young, edit scene.supply, edit scene.rng, seconds)
    }

    expect scene.has_ruled_it_out(100)
    sniffs += 1
  }

  expect sniffs > 500
}

// Whether she finishes the walk that she's on within a minute. The pups are left where they are.
fn Scene.gets_past(edit self, take walker: Mother, sleepers: [Bull]) -> Bool {
  errand = walker.errand
  @parents.ashore = [walker]
  for _ in 0..60 * 60 {
    for one in sleepers {
      upheaval.barge(one, edit @young, edit @parents, edit @rng, step_seconds)
    }

    @parents.step(edit @young, edit @supply, edit @rng, step_seconds)
    if @parents.ashore.first()?.errand != errand { return true }
  }

  false
}

// Both of these came about on the opening beach, left alone for an hour or so.
test "she gets past a bull who's asleep beside a boulder, or at the end of the beach" {
  (bull_at, place) = each((vec2(11.5, 13.6), vec2(10.4, 8)), (vec2(70.6, 26.4), vec2(71.2, 18)))
  var scene = Scene(vec2(36, 20), 0)
  expect scene.gets_past(Mother(667, place, place.x), [Bull(bull_at)])
}

// She makes her way past one of the boulders, or along one end of the beach.
type Landmark = Int where 0 <= it < 7
const landmarks: List<Vec2> = beach.boulders[..5].map(one => one.at) + [vec2(1, 20), vec2(71, 20)]

test "wherever the bulls sleep, she gets to her meeting place and back to sea" (
  landmark: Landmark,
  bulls: [(i8, i8); 3],
  is_leaving: Bool,
) {
  set_time_limit(3m)
  at = landmarks[landmark]
  sleepers = bulls.map(((x, y)) => Bull(beach.off_boulders(at + vec2(F32(x), F32(y)) / 40, 0.8)))
  var scene = Scene(vec2(36, 20), 0), walker = Mother(100, beach.on_sand(at - vec2(0, 7)), at.x)
  if is_leaving {
    walker.body.at = walker.meeting_place
    walker.begin(:leaving)
  }

  expect scene.gets_past(walker, sleepers)
}
