import shading { vec2 }

test "a seal reaches any goal, even one just beside or behind it" (x: i8, y: i8) {
  goal = vec2(F32(x), F32(y)) / 30
  var seal = Body { at: Vec2.zero(), facing: vec2(1, 0), speed: 1.5 }
  for _ in 0..900 {
    seal.walk_toward(goal, Gait { speed: 1.5, turning: 2 }, 1.0 / 60)
    if seal.is_within(0.1, goal) { break }
  }

  expect seal.is_within(0.1, goal)
}
