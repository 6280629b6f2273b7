import shading { vec2 }
import ./mother { Mother }

test "a reunion counts once, stays warm while they're together, and then cools" {
  var parents = Mothers([]), met = Reunions()
  parents.ashore.push(Mother(7, vec2(30, 20), 30))
  met.step(parents, 1)
  expect met.total == 0

  parents.ashore[0].begin(:nursing)
  for _ in 0..30 { met.step(parents, 1) }
  expect met.total == 1 and met.warm.map(reunion => reunion.warmth) == [1]

  parents.ashore[0].begin(:leaving)
  met.step(parents, 4)
  expect met.warm.map(reunion => reunion.warmth) == [0.5]
  met.step(parents, 4)
  expect met.total == 1 and met.warm.is_empty()
}
