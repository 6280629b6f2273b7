test "any place at all is brought onto open, dry sand" (x: i16, y: i16) {
  at = on_sand(vec2(F32(x), F32(y)) / 300)
  expect 0 < at.x < size.x and grass_line(at.x) < at.y < shoreline(at.x)
  expect boulders.all(boulder => (boulder.at - at).length() > boulder.radius)
}

test "the very middle of a boulder has a way out" {
  for boulder in boulders {
    expect (off_boulders(boulder.at, 0.2) - boulder.at).length() > boulder.radius
  }
}

expect spot(vec2(71.996, 0.704)) == Spot { x: 7200, y: 70 }

// The proofs of 70 cm all measure by `spot`, so they would share a mistake in it.
test "the rules see any place on the beach to the nearest centimeter" (x: u16, y: u16) {
  at = vec2(F32(x), F32(y)) / 65535 * size
  expect (F32(spot(at).x) - at.x * 100).abs() <= 0.5 and (F32(spot(at).y) - at.y * 100).abs() <= 0.5
}
