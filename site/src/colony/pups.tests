fn Pups.run(edit self, edit rng: Rng, seconds: Int) {
  for _ in 0..seconds * 30 { @step(edit rng, 1.0 / 30) }
}

test "pups that are dropped on one spot spread out" {
  var rng = random.new(1), pups = Pups(edit rng)
  for id in 0..10 { pups.all[id].body.at = vec2(36, 20) }
  pups.run(edit rng, 5)
  for id in 0..10 { expect pups.near(pups.all[id].body.at, 0.25) == [id] }
}

test "a pup that's carried far away works its way back" {
  var rng = random.new(1), pups = Pups(edit rng)
  (pups.all[0].meeting_place, pups.all[0].body.at) = (vec2(36, 26), vec2(40, 8))
  pups.run(edit rng, 300)
  expect pups.all[0].body.is_within(pup.roaming_range + 2, vec2(36, 26))
}
