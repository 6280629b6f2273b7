// A guided mother, on a calm beach where each pup stays where it's put.
import shading { vec2 }
import ../helpers/stage { Stage, far_off, home, seeker }
import ../rules/family { Family }
import ./beach
import ./mother { Errand }
import ./world { World, step_seconds }

// She has made her first call, which this many strangers answered. Her own pup is out of earshot.
fn after_first_call(answering: Int) -> Stage {
  var stage = Stage(answering, is_guided: true)
  stage.put(seeker, far_off)
  stage.run_to(:waiting)
  stage
}

fn rings(stage: Stage) -> List<Family> { stage.her().search.leads.sorted() }

fn circles(stage: Stage) -> List<Vec2> { stage.her().guidance?.calls else [] }

test "the next mother due is guided, and lands in her turn" {
  var colony = World.under_way(tenths: 50)
  var unguided = copy colony
  id = colony.mothers.at_sea[0]
  colony.guide_next()
  while colony.mothers.find(id) is none {
    expect colony.mothers.guided() == id and unguided.mothers.find(id) is none
    colony.step(step_seconds)
    unguided.step(step_seconds)
  }

  expect colony.mothers.ashore.filter(one => one.is_guided()).map(one => one.id()) == [id]
  colony.hand_back()
  expect colony.mothers == unguided.mothers
}

test "guiding the next hands the last one back, even if she's still at sea" {
  var colony = World(1)
  [first, second, ..] = copy colony.mothers.at_sea else panic("the sea is empty")
  colony.guide_next()
  colony.guide_next()
  colony.step(step_seconds)
  expect colony.mothers.guided() == second and colony.mothers.find(first)?.guidance is none

  while colony.mothers.find(second) is none { colony.step(step_seconds) }
  colony.guide_next()
  expect colony.mothers.guided() == colony.mothers.at_sea[0]
  expect not colony.mothers.ashore.any(one => one.is_guided())
}

test "a mother whose pup was shown lands in her turn, unguided, and can be guided next trip" {
  set_time_limit(3m)
  var colony = World(1)
  [first, second, ..] = copy colony.mothers.at_sea else panic("the sea is empty")
  colony.note_followed(first)
  colony.guide_next()
  colony.note_followed(second)
  colony.guide_next()
  colony.guide_next()
  expect colony.mothers.guided() == second

  colony.step(step_seconds)
  expect colony.mothers.ashore.map(one => (one.id(), one.is_guided())) == [(first, false)]

  // Her card stays open for as long as she's ashore, and perhaps for a moment after.
  colony.hand_back()
  while colony.mothers.find(first) is not none {
    colony.note_followed(first)
    colony.step(0.1)
  }

  is_still_followed = each(false, true)
  if is_still_followed { colony.note_followed(first) }
  colony.summon_mother(first)
  colony.guide_next()
  expect colony.mothers.guided() == colony.mothers.at_sea[if is_still_followed { 1 } else { 0 }]
}

test "she calls at the meeting place and waits, and sniffs nobody without a tap" {
  var stage = Stage(2, is_guided: true), unguided = Stage(2)
  stage.run_to(:calling)
  unguided.run_to(:calling)
  answered = rings(stage)
  expect answered == rings(unguided) and answered.size == 3 and answered.has(seeker)
  expect stage.her().body.is_within(1, home) and circles(stage) == [stage.her().nose()]

  stage.run_for(30.0)
  expect stage.her().errand == :waiting and stage.visited.is_empty()
  expect rings(stage) == answered and circles(stage).size == 1
  expect stage.card().seconds_left is some(45 | 46) and 29.9 < stage.her().searched < 30.1
}

test "after 75 seconds of waiting she drops her answers, rests and starts over, still guided" {
  var stage = after_first_call(3)
  stage.run_to(:resting)
  expect 75 < stage.her().searched < 75.02
  expect rings(stage).is_empty() and circles(stage).is_empty()

  stage.run_to(:waiting)
  expect stage.her().is_guided() and stage.her().searched < 2
  expect rings(stage).size == 3 and circles(stage).size == 1 and stage.visited.is_empty()
}

test "a mother who's handed back goes on with her answers and her clock" {
  var stage = after_first_call(1)
  stage.run_for(40.0)
  searched = stage.her().searched
  stage.colony.hand_back()
  stage.step()
  expect stage.her().errand == :approaching(stage.strangers[0]) and stage.her().searched > searched
  expect stage.colony.mothers.guided() is none
}

test "a ring is sniffed, a cross is refused, and any other tap is a place to call from" {
  var stage = after_first_call(3)
  [first, second, third, ..] = copy stage.strangers else panic("too few sound like her")
  stage.sniff(second)
  stage.run_for(3.0)
  expect stage.card().rejected == 1 and rings(stage) == [first, third]
  expect stage.her().errand == :waiting and circles(stage).size == 1

  before = copy stage.colony.mothers
  expect stage.tap_pup(second) and stage.colony.mothers == before

  // This pup sounds nothing like her. Of the two old rings, only one is in earshot of it.
  (silent, there) = (0, stage.her().body.at + vec2(5, 0))
  stage.put(silent, there)
  stage.put(third, there - vec2(2, 0))
  expect not stage.tap_pup(silent)
  stage.run_to(:calling)
  expect (stage.her().nose() - there).length() < 0.3
  stage.run_for(5.0)
  expect rings(stage) == [third] and circles(stage).size == 2
  expect stage.visited == [second] and stage.card().rejected == 1
}

test "a tap means the nearest ring or cross within 60 cm, whoever else is nearer" {
  var stage = after_first_call(2)
  [ringed, crossed, ..] = copy stage.strangers else panic("too few sound like her")
  stage.sniff(crossed)
  stage.put(ringed, vec2(40, 20))
  stage.put(crossed, vec2(41, 20))
  stage.put(seeker, vec2(39.41, 20))
  meaning = meaning_of_tap(_, stage.her().search, stage.colony.pups)
  expect [39.41, 40.49].all(x => meaning(vec2(F32(x), 20)) == :sniff(ringed))
  expect [40.51, 41.59].all(x => meaning(vec2(F32(x), 20)) == :sniff(crossed))
  expect [39.39, 41.61].all(x => meaning(vec2(F32(x), 20)) == :call_from(vec2(F32(x), 20)))
  expect meaning(vec2(40, 45)) == :call_from(vec2(40, beach.shoreline(40) - 1.4))
}

test "during a sniff the last tap waits its turn, and one on the same stranger comes to nothing" {
  var stage = after_first_call(4)
  [first, second, third, fourth, ..] = copy stage.strangers else panic("too few sound like her")
  stage.begin_sniffing(first)
  expect not stage.tap_pup(first)
  stage.run_for(5.0)
  expect stage.visited == [first] and stage.her().errand == :waiting

  // A tap on a cross doesn't take the waiting tap's place.
  stage.begin_sniffing(second)
  expect not stage.tap_pup(third) and not stage.tap_pup(fourth)
  expect stage.tap_pup(first)
  stage.run_for(10.0)
  expect stage.visited == [first, second, fourth] and stage.her().search.rejected == stage.visited
  expect rings(stage) == [third] and stage.her().errand == :waiting
}

test "a tap waits for a call to end, and replaces a walk at once" {
  var stage = Stage(1, is_guided: true)
  stage.run_to(:calling)
  _ = stage.tap_pup(seeker)
  stage.run_for(1.6)
  expect stage.her().errand == :calling
  stage.run_to(:approaching(seeker))

  for place in [home + vec2(5, 0), home - vec2(5, 0)] {
    _ = stage.colony.steer(place)
    stage.step()
    expect stage.her().errand == :roaming(place)
  }

  stage.sniff(stage.strangers[0])
  expect stage.card().rejected == 1 and circles(stage).size == 1
}

test "after nine seconds she gives up a walk, and calls unless she was going to a pup" {
  is_to_pup = each(true, false)
  var stage = after_first_call(1)
  (pup, there) = (stage.strangers[0], vec2(68, 22))
  if is_to_pup { stage.put(pup, there) }
  _ = stage.colony.steer(there)
  stage.run_for(8.9)
  expect stage.her().errand == (if is_to_pup { :approaching(pup) } else { :roaming(there) })
  stage.run_for(0.2)
  expect stage.her().errand == (if is_to_pup { :waiting } else { :calling })
  expect rings(stage).has(pup) == is_to_pup
}

test "when a sniff is broken off, the pup keeps its ring and she waits for another tap" {
  var stage = after_first_call(1)
  pup = stage.strangers[0]
  stage.begin_sniffing(pup)
  stage.put(pup, home + vec2(3, 0))
  stage.run_for(10.0)
  expect stage.her().errand == :waiting and rings(stage) == [pup] and stage.visited == [pup]
  stage.sniff(pup)
  expect stage.card().rejected == 1
}

test "at zero she breaks off a walk, but finishes a call or a sniff, and drops the waiting tap" {
  var stage = after_first_call(2)
  [first, second, ..] = copy stage.strangers else panic("too few sound like her")
  (ahead, rests_at) = each((9.0, 75.0), (0.0, 76.22), (1.2, 75.32))
  stage.run_until(now => now.her().searched > 74.5)
  stage.put(first, stage.her().body.ahead(1.2))
  stage.put(second, home + vec2(3, 0))
  _ = stage.colony.steer(stage.her().body.ahead(F32(ahead)))
  stage.run_until(now => now.her().searched > 74.99)
  _ = stage.tap_pup(second)

  stage.run_to(:resting)
  expect (F64(stage.her().searched) - rests_at).abs() < 0.05
  expect stage.card().rejected == (if ahead == 1.2 { 1 } else { 0 })
  stage.visited.clear()
  stage.run_to(:waiting)
  stage.run_for(5.0)
  expect stage.visited.is_empty()
}

test "a sniff of her own pup that's under way at zero still finds it" {
  var stage = Stage(0, is_guided: true)
  stage.run_until(now => now.her().searched > 74.5)
  stage.put(seeker, stage.her().body.ahead(1.2))
  stage.sniff(seeker)
  expect stage.her().errand == :nursing and stage.her().searched > 75
}

fn expect_taps_to_do_nothing(edit stage: Stage) {
  before = copy stage.colony.mothers
  expect not stage.tap_pup(stage.strangers[0]) and not stage.tap_pup(seeker)
  expect not stage.colony.steer(vec2(50, 30)) and stage.colony.mothers == before
}

test "taps do nothing while she's returning, resting, with her pup or leaving, or is at sea" {
  var stage = Stage(1, is_guided: true)
  expect_taps_to_do_nothing(edit stage)
  stage.run_to(:waiting)
  stage.sniff(stage.strangers[0])
  stage.run_to(:resting)
  expect_taps_to_do_nothing(edit stage)

  stage.run_to(:waiting)
  _ = stage.tap_pup(seeker)
  for errand in [Errand.nursing, Errand.napping, Errand.leaving] {
    stage.run_to(errand)
    expect stage.her().is_guided() == (errand != :leaving)
    expect_taps_to_do_nothing(edit stage)
  }

  stage.colony = World(1)
  stage.colony.guide_next()
  expect_taps_to_do_nothing(edit stage)
}

// Has her finish a sniff of her own pup this long after the colony's time `since`.
fn find_pup_at(edit stage: Stage, seconds: F64, since: F64) {
  stage.run_until(now => now.colony.time > since + seconds - 0.85)
  stage.put(seeker, stage.her().body.ahead(1.2))
  stage.sniff(seeker)
  expect stage.her().errand == :nursing and (stage.colony.time - since - seconds).abs() < 0.05
}

test "the result runs from her first call and across a rest, and the best time is kept" {
  set_time_limit(3m)
  var stage = Stage(4, is_guided: true)
  stage.run_to(:calling)
  var called_at = stage.colony.time
  for k in 0..2 { stage.sniff(stage.strangers[k]) }
  expect rings(stage).size == 3
  stage.run_to(:resting)
  expect rings(stage).is_empty() and circles(stage).is_empty()
  expect (stage.card().seconds_left, stage.card().rejected) == (some(0), 2)
  stage.run_to(:returning)
  expect (stage.card().seconds_left, stage.card().rejected) == (some(75), 0)

  stage.run_to(:waiting)
  stage.sniff(stage.strangers[0])
  expect stage.card().found is none and stage.card().best_seconds is none
  find_pup_at(edit stage, 101.6, since: called_at)
  expect stage.card().found == "Found in 101 s, after 3 strangers."
  expect stage.card().best_seconds == 101 and stage.card().seconds_left is none

  for (strangers, seconds, found) in [
    (0, 12.3, "Found in 12 s, after no strangers."),
    (1, 20.9, "Found in 20 s, after 1 stranger."),
  ] {
    stage = stage.again(strangers)
    stage.run_to(:calling)
    called_at = stage.colony.time
    if strangers == 1 { stage.sniff(stage.strangers[0]) }
    find_pup_at(edit stage, seconds, since: called_at)
    expect stage.card().found == found and stage.card().best_seconds == 12
  }
}

test "after a parting her pup gets nothing until it's tapped and sniffed, and the result stands" {
  set_time_limit(3m)
  var stage = Stage(2, is_guided: true)
  stage.run_to(:waiting)
  for pup in stage.strangers[..2].list() + [seeker] { stage.sniff(pup) }

  stage.run_until(now => now.card().load == 800)
  earned = stage.card()
  stage.part_them(stage.her().meeting_place + vec2(2.2, 0))
  expect stage.her().is_guided() and circles(stage).is_empty()
  expect (stage.card().seconds_left, stage.card().rejected) == (some(75), 2)

  stage.run_to(:waiting)
  stage.put(seeker, stage.her().nose())
  stage.run_for(20.0)
  expect rings(stage) == [seeker] and stage.card().load == 800 and stage.visited.is_empty()
  stage.sniff(seeker)
  stage.run_to(:leaving)
  expect stage.card().load == 0 and stage.colony.mothers.guided() is none
  expect earned.found is not none and earned.best_seconds is not none
  expect (stage.card().found, stage.card().best_seconds) == (earned.found, earned.best_seconds)
}

test "a tap that waits on a sniff of her own pup isn't left over after a parting" {
  var stage = Stage(1, is_guided: true)
  stage.run_to(:waiting)
  stage.begin_sniffing(seeker)
  _ = stage.tap_pup(seeker)
  stage.run_to(:nursing)
  stage.part_them(stage.her().meeting_place + vec2(2.2, 0))
  stage.run_to(:waiting)
  stage.run_for(5.0)
  expect stage.visited.is_empty()
}

test "a mother who's handed back finds her pup by herself, and earns no result" {
  var stage = Stage(2, is_guided: true)
  stage.run_to(:waiting)
  for k in 0..2 { stage.sniff(stage.strangers[k]) }
  stage.run_until(now => now.her().searched > 40)
  stage.colony.hand_back()
  expect (stage.card().seconds_left, stage.card().rejected) == (none, 2)
  stage.run_to(:nursing)
  expect stage.visited == stage.strangers[..2].list() + [seeker]
  expect stage.card().found is none and stage.colony.score.best_seconds is none
}
