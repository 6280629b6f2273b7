import shading { random, vec2 }

// Some of these are off the edges of the grid.
fn scattered(pup: Family) -> Vec2 {
  vec2(random(2 * pup), random(2 * pup + 1)) * (beach.size + 4) - 2
}

test "the grid finds the same pups as looking at every one" (x: u8, y: u8, reach: u8) {
  (at, radius) = (vec2(F32(x) / 3, F32(y) / 5) - 2, F32(reach) / 40)
  var grid = Crowd(), found = List<Family>(), expected = List<Family>()
  grid.refile(_ => at)
  grid.refile(scattered)
  grid.each_near(at, radius, pup => {
    if (scattered(pup) - at).length() < radius { found.push(pup) }
  })

  for pup in 0..family_count {
    if (scattered(pup) - at).length() < radius { expected.push(pup) }
  }

  expect found.sorted() == expected
}
