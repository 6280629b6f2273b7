import ./family { family_count }

expect Voice { pitch: 2, rhythm: 0b1100 }.difference(Voice { pitch: 5, rhythm: 0b0110 }) == 8

test "a few strangers answer any mother, and more of them when they're hungry" (mother: Family) {
  var fed = 0, hungry = 0
  for pup in 0..family_count {
    if answers(pup, mother, false) { fed += 1 }
    if answers(pup, mother, true) { hungry += 1 }
  }

  expect family_count / 50 < fed < hungry < family_count / 10
}
