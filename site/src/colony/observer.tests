// The rules of the whole colony, as they're seen from outside it.
import random
import shading { Vec2, vec2 }
import ../rules/family { Family, family_count }
import ../rules/milk { Milk }
import ./beach
import ./mother { Mother }
import ./world { World }

// What has been seen of a sniff that's still going on.
data Sniff { seconds: F32, came_close: Bool = false, was_disturbed: Bool = false }

// Watches a colony from outside, as a field biologist would, and expects its rules to hold at each
// step. It keeps notes of its own, and doesn't go by what a Search remembers. A seal that
// goes faster than `top_speed`, in meters a second, has jumped. `met_at` has where each pup was
// when its mother last found it. `filled_up` counts the meals that ended before she was empty,
// `comebacks` the visits that followed a reunion, and `partings` the meals that were cut short.
data Observer {
  colony: World,
  steps_a_second: Int = 60,
  top_speed: F32 = 10,
  sniffed: Map<Family, List<Family>> = Map(),
  sniffing: Map<Family, Sniff> = Map(),
  landed_at: Map<Family, F64> = Map(),
  met_at: Map<Family, Vec2> = Map(),
  longest_stay: F64 = 0.0,
  meals: Int = 0,
  filled_up: Int = 0,
  comebacks: Int = 0,
  partings: Int = 0,
}

fn Observer.step_seconds(self) -> F32 { 1 / F32(@steps_a_second) }

fn Observer.watch(edit self, seconds: Int) {
  for _ in 0..seconds * @steps_a_second { @watch_step() }
  everyone = @colony.mothers.ashore.map(one => one.id()) + @colony.mothers.at_sea
  expect everyone.size == family_count and Set.of(everyone).size == family_count
  expect @colony.pups.all.all(one => (beach.on_sand(one.body.at) - one.body.at).length() < 0.01)
}

fn Observer.watch_step(edit self) {
  (before, milk_before) = (copy @colony.mothers.ashore, copy @colony.milk)
  pups_were_at = @colony.pups.all.map(one => one.body.at)
  var reunions = @colony.reunions.total
  bulls_were_at = @colony.bulls.map(one => one.body.at)
  @colony.step(@step_seconds())
  expect @colony.surges.count(surge => surge.ebb() < 1) <= 8

  longest_step = @top_speed * @step_seconds()
  for id, one in @colony.pups.all { expect one.body.is_within(longest_step, pups_were_at[id]) }
  for k, one in @colony.bulls { expect one.body.is_within(longest_step, bulls_were_at[k]) }

  var landed = List<Family>()
  for now in copy @colony.mothers.ashore {
    if before.first_where(one => one.id() == now.id()) is some(was) {
      expect now.body.is_within(longest_step, was.body.at)
      if was.errand is :sniffing(pup) {
        @note_sniff(was, now, pup, pups_were_at[pup])
      } else {
        expect now.search.rejected.size <= was.search.rejected.size
      }

      @note_search(was, now, milk_before)
      @note_meeting_place(was, now)
      if now.is_with_pup() and not was.is_with_pup() {
        reunions += 1
        expect @colony.reunions.warm.any(patch => patch.at == now.body.at and patch.warmth == 1)
      }
    } else {
      expect @colony.milk.loads[now.id()] == 1200
      expect now.search.rejected.is_empty()
      (@sniffed[now.id()], @landed_at[now.id()]) = ([], @colony.time)
      if @met_at.has(now.id()) { @comebacks += 1 }
      landed.push(now.id())
    }
  }

  expect @colony.reunions.total == reunions
  @note_milk(milk_before, landed)
}

// Only a wave or a bull excuses a sniff that settles nothing.
fn Observer.note_sniff(edit self, was: Mother, now: Mother, pup: Family, pup_was_at: Vec2) {
  var sniff = @sniffing.swap_remove(now.id()) else Sniff { seconds: was.elapsed }
  pup_now = @colony.pups.all[pup]
  sniff.seconds += @step_seconds()
  if pup_now.body.is_within(0.7, now.nose()) { sniff.came_close = true }
  if pup_now.is_fleeing()
      or is_disturbed(@colony, was.body.at)
      or is_disturbed(@colony, pup_was_at) {
    sniff.was_disturbed = true
  }

  if now.errand == was.errand {
    expect now.search.rejected == was.search.rejected
    @sniffing[now.id()] = sniff
    return
  }

  expect 0.79 < sniff.seconds < 0.81 + @step_seconds()
  is_settled = if pup == now.id() {
    now.errand == :nursing
  } else {
    now.search.rejected == was.search.rejected + [pup]
  }

  if is_settled {
    expect sniff.came_close
    @sniffed.get_or_insert(now.id(), []).push(pup)
  } else {
    expect sniff.was_disturbed and now.search.rejected == was.search.rejected
  }
}

// A bull who's asleep is no more of a disturbance than a boulder is.
fn is_disturbed(colony: World, at: Vec2) -> Bool {
  colony.surges.any(surge => surge.covers(at))
    or colony.bulls.any(one => one.goal is not none and one.body.is_within(2, at))
}

fn Observer.note_search(edit self, was: Mother, now: Mother, milk_before: Milk) {
  id = now.id()
  @longest_stay = max(@longest_stay, @colony.time - @landed_at.get_or_insert(id, 0.0))
  expect now.searched < 150
  if now.errand == was.errand { return }

  edit checked = @sniffed.get_or_insert(id, [])
  if was.errand is :sniffing(pup) and @colony.pups.all[pup].body.is_within(0.6, now.nose()) {
    checked.push(pup)
  }

  match now.errand {
    :approaching(pup) | :sniffing(pup) => expect not checked.has(pup)
    :nursing =>
      expect was.errand == :sniffing(id) and @colony.pups.all[id].body.is_within(0.8, now.nose())
    :returning if was.errand == :resting => {
      expect now.search.rejected.is_empty()
      checked.clear()
    }
    :returning => {
      expect was.errand == :nursing and now.search.rejected == was.search.rejected
      checked.retain(pup => pup != id)
      @partings += 1
    }
    :leaving => {
      if milk_before.loads[id] > 0 {
        expect milk_before.bellies[id] == 1500
        @filled_up += 1
      }

      @meals += 1
    }
    else => {}
  }
}

// Each search begins with a call from where they last met, or from near it if the way is blocked.
fn Observer.note_meeting_place(edit self, was: Mother, now: Mother) {
  own = @colony.pups.all[now.id()]
  if was.is_sniffing() and now.is_with_pup() { @met_at[now.id()] = own.body.at }
  if was.errand != :returning or now.errand == :returning { return }

  // Until they've been seen to meet, it's the place that the colony began with.
  place = @met_at.get(now.id()) else own.meeting_place
  expect now.errand == :calling and (now.meeting_place - place).length() < 0.2
  expect now.body.is_within(if was.elapsed > 3.8 { 3.7 } else { 1.2 }, place)
}

// Every family's milk is accounted for, to the milliliter. No pup digests at its mother's side.
fn Observer.note_milk(self, before: Milk, landed: [Family]) {
  now = @colony.milk
  var digested = 0, made = 0
  for id in 0..family_count {
    (lost, gained) = (before.loads[id] - now.loads[id], now.bellies[id] - before.bellies[id])
    if lost == 0 and gained == 0 { continue }

    if @colony.mothers.find(id) is some(one) and one.is_with_pup() {
      expect gained == lost and lost > 0
      expect @colony.pups.all[id].body.is_within(0.8, one.body.at)
    } else {
      expect gained is -1 | 0
      expect lost == 0 or landed.has(id)
      (digested, made) = (digested - gained, made - lost)
    }
  }

  expect (now.digested - before.digested, now.made - before.made) == (digested, made)
}

test "for ten minutes the rules hold, and every mother finds her pup" {
  set_time_limit(3m)
  var observer = Observer { colony: World(2) }
  observer.watch(600)
  expect observer.meals > 300 and observer.filled_up == 0 and observer.longest_stay < 480.0
  expect observer.colony.milk.digested > 400_000
}

test "the rules hold in the long steps of the opening minute" {
  var observer = Observer { colony: World(1), steps_a_second: 10 }
  observer.watch(60)
  expect observer.colony.reunions.total > 10 and observer.meals > 0
  expect observer.colony.tracks.marks == World.under_way().tracks.marks
}

test "the rules hold on the opening beach, left alone for half an hour" {
  set_time_limit(10m)
  var observer = Observer { colony: World.under_way() }
  observer.watch(1800)
  expect observer.meals > 1800 and observer.filled_up == 0
}

test "the rules hold through two minutes of havoc, and afterward everyone is found" {
  set_time_limit(5m)
  var observer = Observer { colony: World(3), top_speed: 15 }, rng = random.new(3)
  observer.watch(45)
  for _ in 0..40 {
    (x, y) = rng.float32_pair()
    _ = observer.colony.send_surf(vec2(x, y) * beach.size)
    observer.colony.send_bull(vec2(y, x) * beach.size)
    observer.watch(3)
  }

  caught_in_it = observer.colony.mothers.ashore.map(one => one.id())
  observer.watch(480)
  expect caught_in_it.size > 100 and observer.filled_up == 0 and observer.partings > 10
  expect caught_in_it.all(id => observer.colony.mothers.at_sea.has(id))
}

// This is what a viewer does by tapping the same pups whenever their mothers have gone.
test "the rules hold for families who are followed again and again, until the pups are full" {
  set_time_limit(3m)
  var observer = Observer { colony: World.under_way() }
  followed = observer.colony.mothers.ashore[..20].map(one => one.id())
  for _ in 0..300 {
    for id in followed { observer.colony.summon_mother(id) }
    observer.watch(1)
  }

  expect observer.filled_up > 20 and observer.comebacks > 40
}

// Taps land on rings, on crosses, on her own pup whether it has answered or not, and anywhere.
// `unused` has the pups that have been tapped, once for each tap that hasn't led to a sniff yet.
test "the rules hold however a mother is guided among surf and bulls, and a sniff takes a tap" {
  set_time_limit(6m)
  var observer = Observer { colony: World.under_way(), top_speed: 15 }, rng = random.new(4)
  var unused = List<Family>(), sniffs = 0, rests = 0, results = Set<Family>()
  for _ in 0..600 * 60 {
    if observer.colony.mothers.guided() is none or rng.below(12_000) == 0 {
      observer.colony.guide_next()
      unused.clear()
    }

    was = copy (observer.colony.mothers.guided_ashore() else {
      observer.watch_step()
      continue
    })

    // With some mothers the viewer dawdles until she has had to rest.
    is_dawdling = was.id() % 2 == 0 and was.setbacks == 0 and was.searched < 72
    if not is_dawdling and rng.below(60) == 0 {
      pups = was.search.leads
        + was.search.leads
        + was.search.rejected
        + [was.id(), rng.below(family_count)]
      place = observer.colony.pups.all[pups[rng.below(pups.size)]].body.at
      _ = observer.colony.steer(place)
      unused.append(
        was.search.leads.filter(id => observer.colony.pups.all[id].body.is_within(0.6, place))
      )
    }

    if rng.below(1500) == 0 { _ = observer.colony.send_surf(was.body.at) }
    if rng.below(1500) == 0 { observer.colony.send_bull(was.body.at) }
    observer.watch_step()

    now = observer.colony.mothers.guided_ashore() else continue
    if now.errand is :sniffing(pup) and was.errand != now.errand {
      _ = unused.remove(unused.find(pup) else panic("nobody tapped the pup that she's sniffing"))
      sniffs += 1
    }

    if now.errand == :resting and was.errand != :resting { rests += 1 }
    if observer.colony.score.attempt?.result is not none { results.add(now.id()) }
    expect now.searched < 76.8 and observer.colony.mothers.ashore.count(one => one.is_guided()) == 1
  }

  expect sniffs > 20 and rests > 0 and results.size > 2
}

test "the rules hold under eight waves on one spot" {
  set_time_limit(3m)
  var observer = Observer { colony: World.under_way(), top_speed: 15 }
  for target in [vec2(36, 8), vec2(8, 33), vec2(49, 21), vec2(70, 0)] {
    for _ in 0..12 { _ = observer.colony.send_surf(target) }
    observer.watch(15)
  }
}

test "the rules hold when surf is aimed at the mothers who search the water's edge" {
  set_time_limit(3m)
  var observer = Observer { colony: World.under_way(), top_speed: 15 }
  for id in 0..family_count {
    if observer.colony.pups.all[id].meeting_place.y > 31.5 { observer.colony.summon_mother(id) }
  }

  for _ in 0..120 {
    wading = observer.colony.mothers.ashore.filter(
      one => one.is_searching() and one.body.at.y > beach.on_sand(one.body.at).y
    )
    if wading.first() is some(one) { _ = observer.colony.send_surf(one.body.at) }
    observer.watch(1)
  }
}
