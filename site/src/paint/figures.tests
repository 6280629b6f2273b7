import ../colony/world { step_seconds }

test "a mother comes up out of the sea and dives into it, and never pops into sight or out" {
  set_time_limit(2m)
  var colony = World(1), dives: List<F32> = [1]
  id = colony.mothers.at_sea[0]
  colony.step(step_seconds)
  while colony.mothers.find(id) is some(one) {
    dives.push(of_mother(one, 0, 0).dive)
    expect one.body.at.y > 46 or dives.last() == 0
    colony.step(step_seconds)
  }

  dives.push(1)
  expect dives.has(0)
  for k in 1..dives.size { expect (dives[k] - dives[k - 1]).abs() < 0.1 }
}
