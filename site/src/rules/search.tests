const nose = Spot { x: 500, y: 500 }
const near = Spot { x: 500, y: 570 }
const far = Spot { x: 500, y: 571 }

test "she knows her own pup only at close range" {
  var search = Search(7)
  expect search.sniff(7, nose, far) == :too_far
  expect search.recognized is none
  expect search.sniff(7, nose, near) == :hers
  expect search.recognized == 7
}

test "a rejected pup can answer all it likes" {
  var search = Search(7)
  search.hear(3)
  search.hear(4)
  search.hear(3)
  expect search.leads == [3, 4]
  expect search.sniff(3, nose, near) == :stranger
  search.hear(3)
  expect search.leads == [4]
  expect search.sniff(3, nose, near) == :already_rejected
  expect search.rejected == [3]
}

test "a sniff crosses off just that lead, and one from too far crosses off none" {
  var search = Search(7)
  for pup in [3, 7, 4] { search.hear(pup) }
  expect search.sniff(3, nose, far) == :too_far and search.leads == [3, 7, 4]
  expect search.sniff(3, nose, near) == :stranger and search.leads == [7, 4]
}

test "a pup that she only lost track of can be heard again" {
  var search = Search(7)
  search.hear(3)
  search.drop_lead(3)
  expect search.leads.is_empty()
  search.hear(3)
  expect search.leads == [3]
}

test "after a parting she knows the strangers still, but not her own pup or who had answered" {
  var search = Search(7)
  for pup in [3, 7, 4] { search.hear(pup) }
  for pup in [3, 7] { _ = search.sniff(pup, nose, near) }
  search.resume()
  expect search.rejected == [3] and search.leads.is_empty() and search.recognized is none
}
