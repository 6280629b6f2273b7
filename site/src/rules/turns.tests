test "everyone has a turn in each round, and a new round doesn't open with the same mother" {
  var round = Turns(), shown = List<Family?>()
  for coming in [[1, 2, 3], [1, 2, 3], [2, 1, 3], [3, 2, 1], [2, 1, 3], [1, 2, 3]] {
    round.pass_on(coming.map(id => Family(id)))
    shown.push(round.followed)
  }

  expect shown == [1, 2, 3, 2, 1, 3]
}

test "with nobody else on her way, the followed mother stays" {
  var round = Turns()
  round.follow(7)
  round.pass_on([7])
  expect round.followed == 7
  round.pass_on([])
  expect round.followed == 7
}
