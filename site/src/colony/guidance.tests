// A guided mother, on a calm beach where each pup stays where it's put.
import shading { vec2 }
import ../rules/family { Family }
import ./mother { Errand }
import ./world { Stage, World, far_off, home, seeker, step_seconds }

// She has made her first call, which this many strangers answered. Her own pup is out of earshot.
fn after_first_call(answering: Int) -> Stage {
  var stage = Stage(answering, is_guided: true)
  stage.put(seeker, far_off)
  run_to(edit stage, :waiting)
  stage
}

fn run_to(edit stage: Stage, errand: Errand) { stage.run_until(now => now.her().errand == errand) }

fn run_for(edit stage: Stage, seconds: F64) {
  end = stage.colony.time + seconds
  stage.run_until(now => now.colony.time >= end)
}

fn rings(stage: Stage) -> List<Family> { stage.her().search.leads.sorted() }

fn circles(stage: Stage) -> List<Vec2> { stage.her().guidance?.calls else [] }

test "the next mother due is guided, and lands in her turn" {
  var colony = World.under_way(tenths: 50)
  var unguided = copy colony
  id = colony.mothers.at_sea[0]
  colony.guide_next()
  while colony.mothers.find(id) is none {
    expect colony.mothers.guided() == id and unguided.mothers.find(id) is none
    colony.step(step_seconds)
    unguided.step(step_seconds)
  }

  expect colony.mothers.ashore.filter(one => one.is_guided()).map(one => one.id()) == [id]
  colony.hand_back()
  expect colony.mothers == unguided.mothers
}

test "guiding the next hands the last one back, even if she's still at sea" {
  var colony = World(1)
  [first, second, ..] = copy colony.mothers.at_sea else panic("the sea is empty")
  colony.guide_next()
  colony.guide_next()
  colony.step(step_seconds)
  expect colony.mothers.guided() == second and colony.mothers.find(first)?.guidance is none

  while colony.mothers.find(second) is none { colony.step(step_seconds) }
  colony.guide_next()
  expect colony.mothers.guided() == colony.mothers.at_sea[0]
  expect not colony.mothers.ashore.any(one => one.is_guided())
}

test "she calls at the meeting place and waits, and sniffs nobody without a tap" {
  var stage = Stage(2, is_guided: true), unguided = Stage(2)
  run_to(edit stage, :calling)
  run_to(edit unguided, :calling)
  answered = rings(stage)
  expect answered == rings(unguided) and answered.size == 3 and answered.has(seeker)
  expect stage.her().body.is_within(1, home) and circles(stage) == [stage.her().nose()]

  run_for(edit stage, 30.0)
  expect stage.her().errand == :waiting and stage.visited.is_empty()
  expect rings(stage) == answered and circles(stage).size == 1
  expect 29.9 < stage.her().searched < 30.1
}

test "after 75 seconds of waiting she drops her answers, rests and starts over, still guided" {
  var stage = after_first_call(3)
  run_to(edit stage, :resting)
  expect 75 < stage.her().searched < 75.02
  expect rings(stage).is_empty() and circles(stage).is_empty()

  run_to(edit stage, :waiting)
  expect stage.her().is_guided() and stage.her().searched < 2
  expect rings(stage).size == 3 and circles(stage).size == 1 and stage.visited.is_empty()
}

test "a mother who's handed back goes on with her answers and her clock" {
  var stage = after_first_call(1)
  run_for(edit stage, 40.0)
  searched = stage.her().searched
  stage.colony.hand_back()
  stage.run_until(_ => true)
  expect stage.her().errand == :approaching(stage.strangers[0]) and stage.her().searched > searched
  expect stage.colony.mothers.guided() is none
}
