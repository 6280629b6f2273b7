import shading { vec2 }
import ./beach
import ./mother { Mother }
import ./pup { Pup }

// A seal that went farther than this many meters in one step would be seen to jump.
const longest_step: F32 = 0.25

// What has been seen of a sniff that's still going on.
data Sniff { seconds: F32, came_close: Bool = false, was_disturbed: Bool = false }

// Watches a colony from outside, as a field biologist would, and expects its rules to hold at each
// step. It keeps notes of its own, and doesn't go by what a Search remembers.
data Observer {
  colony: World,
  sniffed: Map<Family, List<Family>> = Map(),
  sniffing: Map<Family, Sniff> = Map(),
  landed_at: Map<Family, F64> = Map(),
  longest_stay: F64 = 0.0,
  meals: Int = 0,
}

fn Observer.watch(edit self, seconds: Int) {
  for _ in 0..seconds * 60 {
    (before, milk_before) = (copy @colony.mothers.ashore, copy @colony.milk)
    var pups_before = Map<Family, Pup>()
    for one in before {
      if one.errand is :approaching(pup) | :sniffing(pup) {
        pups_before[pup] = @colony.pups.all[pup]
      }
    }

    @colony.step(step_seconds)
    for id, was in pups_before {
      expect @colony.pups.all[id].body.is_within(longest_step, was.body.at)
    }

    for now in copy @colony.mothers.ashore {
      if before.first_where(one => one.id() == now.id()) is some(was) {
        if was.errand is :approaching(_) | :sniffing(_) {
          expect now.body.is_within(longest_step, was.body.at)
        }

        if was.errand is :sniffing(pup) {
          @note_sniff(was, now, pup, pups_before.get(pup) else panic("it was noted above"))
        } else {
          expect now.search.rejected.size <= was.search.rejected.size
        }

        @note_search(was, now)
        @note_milk(milk_before, now)
      } else {
        expect @colony.milk.loads[now.id()] == 1200
        (@sniffed[now.id()], @landed_at[now.id()]) = ([], @colony.time)
      }
    }
  }

  expect @colony.mothers.ashore.size + @colony.mothers.at_sea.size == family_count
  expect @colony.pups.all.all(one => (beach.on_sand(one.body.at) - one.body.at).length() < 0.01)
}

// Only a wave or a bull excuses a sniff that settles nothing.
fn Observer.note_sniff(edit self, was: Mother, now: Mother, pup: Family, pup_was: Pup) {
  var sniff = @sniffing.swap_remove(now.id()) else Sniff { seconds: was.elapsed }
  pup_now = @colony.pups.all[pup]
  sniff.seconds += step_seconds
  if pup_now.body.is_within(0.7, now.nose()) { sniff.came_close = true }
  if pup_now.is_fleeing() or @colony.disturbs(was.body.at) or @colony.disturbs(pup_was.body.at) {
    sniff.was_disturbed = true
  }

  if now.errand == was.errand {
    expect now.search.rejected == was.search.rejected
    @sniffing[now.id()] = sniff
    return
  }

  expect sniff.seconds > 0.79
  is_settled = if pup == now.id() {
    now.errand == :nursing
  } else {
    now.search.rejected == was.search.rejected + [pup]
  }

  if is_settled {
    expect sniff.came_close
    @sniffed.get_or_insert(now.id(), []).push(pup)
  } else {
    expect sniff.was_disturbed and now.search.rejected == was.search.rejected
  }
}

// A bull who's asleep is no more of a disturbance than a boulder is.
fn World.disturbs(self, at: Vec2) -> Bool {
  @surges.any(surge => surge.covers(at))
    or @bulls.any(one => one.goal is not none and one.body.is_within(2, at))
}

fn Observer.note_search(edit self, was: Mother, now: Mother) {
  id = now.id()
  @longest_stay = max(@longest_stay, @colony.time - @landed_at.get_or_insert(id, 0.0))
  expect now.searched < 150
  if now.errand == was.errand { return }

  edit checked = @sniffed.get_or_insert(id, [])
  if was.errand is :sniffing(pup) and @colony.pups.all[pup].body.is_within(0.6, now.nose()) {
    checked.push(pup)
  }

  match now.errand {
    :approaching(pup) | :sniffing(pup) => expect not checked.has(pup)
    :nursing =>
      expect was.errand == :sniffing(id) and @colony.pups.all[id].body.is_within(0.8, now.nose())
    :returning => {
      expect was.errand is :resting | :nursing
      checked.clear()
    }
    :leaving => {
      expect @colony.milk.loads[id] == 0
      @meals += 1
    }
    else => {}
  }
}

fn Observer.note_milk(self, before: Milk, now: Mother) {
  id = now.id()
  lost = before.loads[id] - @colony.milk.loads[id]
  gained = @colony.milk.bellies[id] - before.bellies[id]
  is_digesting = not @colony.pups.all[id].is_with_mother()
  expect gained == lost or (is_digesting and gained == lost - 1)
  if lost > 0 {
    expect now.is_with_pup() and @colony.pups.all[id].body.is_within(0.8, now.body.at)
  }
}

test "for ten minutes the rules hold, and every mother finds her pup" {
  set_time_limit(3m)
  var observer = Observer { colony: World(2) }
  observer.watch(600)
  expect observer.meals > 300 and observer.longest_stay < 480.0
  expect observer.colony.milk.digested > 400_000
}

test "the rules hold on the opening beach, left alone for half an hour" {
  set_time_limit(10m)
  var observer = Observer { colony: World.under_way() }
  observer.watch(1800)
  expect observer.meals > 1800
}

fn World.run(edit self, seconds: Int) {
  for _ in 0..seconds * 60 { @step(step_seconds) }
}

// The share of the pups who were near a place that have since moved more than two meters.
fn percent_moved(before: World, after: World, near: Vec2) -> Int {
  watched = before.pups.near(near, 2.5)
  watched.count(id => not after.pups.all[id].body.is_within(2, before.pups.all[id].body.at)) * 100
    / watched.size
}

test "surf shuffles the pups in its way, wipes the tracks there, and leaves the rest alone" {
  before = World.under_way()
  (target, elsewhere) = (vec2(30, 26), vec2(47, 28))
  var colony = copy before
  colony.send_surf(target - vec2(0, 3))
  colony.run(3)
  old_marks = before.tracks.marks.map(mark => mark.to).filter(at => (at - target).length() < 3)
  expect old_marks.size > 0 and not colony.tracks.marks.any(mark => old_marks.has(mark.to))
  colony.run(4)
  expect percent_moved(before, colony, target) > 60
    and percent_moved(before, colony, elsewhere) < 20
}

test "a bull scatters the pups in his way, and leaves the rest alone" {
  before = World.under_way()
  var colony = copy before
  colony.send_bull(vec2(28, 27))
  colony.run(10)
  expect percent_moved(before, colony, vec2(30, 26)) > 60
    and percent_moved(before, colony, vec2(47, 29)) < 20
}

test "the rules hold through two minutes of havoc, and afterward everyone is found" {
  set_time_limit(5m)
  var observer = Observer { colony: World(3) }, rng = random.new(3)
  observer.watch(45)
  for _ in 0..40 {
    (x, y) = rng.float32_pair()
    observer.colony.send_surf(vec2(x, y) * beach.size)
    observer.colony.send_bull(vec2(y, x) * beach.size)
    observer.watch(3)
  }

  caught_in_it = observer.colony.mothers.ashore.map(one => one.id())
  observer.watch(480)
  expect caught_in_it.size > 100
  expect caught_in_it.all(id => observer.colony.mothers.at_sea.has(id))
}

test "a summoned mother comes at once, and only once" {
  var colony = World.under_way()
  id = colony.mothers.at_sea[1000]
  for _ in 0..2 {
    colony.summon_mother(id)
    colony.step(step_seconds)
    expect colony.mothers.ashore.count(one => one.id() == id) == 1
      and not colony.mothers.at_sea.has(id)
  }
}

test "a beach that's left alone still has waves, and bulls that move" {
  var colony = World(1), waves = 0
  for _ in 0..3000 {
    colony.step(0.1)
    waves += colony.surges.count(surge => surge.age < 0.15)
  }

  expect 2 <= waves <= 15

  // Chance picks between a wave and a bull, so the first dozen may all be waves.
  for _ in 0..3000 { colony.step(0.1) }
  expect colony.bulls.any(one => one.body.stride > 3)
}
