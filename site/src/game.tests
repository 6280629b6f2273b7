import ./helpers/stage { Stage, seeker }

test "a game is under way from the sea to the end of the nap, and is over until she's handed back" {
  set_time_limit(3m)
  var at_sea = World(1)
  expect Game.of(at_sea) == :off
  at_sea.guide_next()
  expect Game.of(at_sea) == :under_way

  var stage = Stage(0, is_guided: true)
  stage.run_to(:waiting)
  stage.sniff(seeker)
  stage.run_to(:napping)
  expect stage.card().game == :under_way and Game.of_mother(stage.colony, seeker + 1) == :off
  stage.run_to(:leaving)
  expect stage.card().game == :over and stage.card().found is not none
  stage.colony.hand_back()
  expect stage.card().game == :off and Game.of(stage.colony) == :off
}
