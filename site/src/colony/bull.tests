import shading { vec2 }

test "a bull gets as near as he can to any place, and stops" (x: u8, y: u8) {
  place = vec2(F32(x) / 3.5, F32(y) / 5.5)
  var sent = Bull(vec2(40, 21))
  sent.send_to(place)
  for _ in 0..2400 { sent.step(1.0 / 60) }
  expect sent.body.speed == 0 and sent.body.is_within(1.5, beach.on_sand(place))
}

test "two bulls don't share a bed" {
  var both: List<Bull> = [Bull(vec2(40, 21)), Bull(vec2(40.2, 21))]
  for _ in 0..120 { keep_apart(edit both, 1.0 / 60) }
  expect not both[0].body.is_within(2.5, both[1].body.at)
}

test "a bull who has swung out into the sea is shouldered aside without a jump" {
  from = beach.on_sand(vec2(40, 45)) + vec2(0, 2)
  var both: List<Bull> = [Bull(from), Bull(from + vec2(0.5, -2))]
  keep_apart(edit both, 1.0 / 60)
  expect both[0].body.is_within(0.1, from)
  for _ in 0..180 { keep_apart(edit both, 1.0 / 60) }
  expect not both[0].body.is_within(2.5, both[1].body.at)
}

fn run(edit bulls: [Bull], steps: Int) {
  for _ in 0..steps {
    keep_apart(edit bulls, 1.0 / 60)
    for edit one in bulls { one.step(1.0 / 60) }
  }
}

test "two bulls who are sent to almost the same place both lie down near it" {
  var both: List<Bull> = [Bull(vec2(41, 23)), Bull(vec2(13, 22))]
  both[0].send_to(vec2(27.2, 22.5))
  both[1].send_to(vec2(26.8, 22.5))
  run(edit both, 30 * 60)
  for one in both {
    expect one.goal is none and one.body.is_within(3, vec2(27, 22.5))
  }
}

test "a bull who's barely touched barely moves" {
  var both: List<Bull> = [Bull(vec2(40, 21)), Bull(vec2(42.59, 21))]
  keep_apart(edit both, 1.0 / 60)
  expect both[0].body.is_within(0.01, vec2(40, 21))
  expect both[1].body.is_within(0.01, vec2(42.59, 21))
}

// Where a bull lies and where he's sent, each up to a few meters from a place that they all share.
data Order { from: (i8, i8), to: (i8, i8)? }

fn near(place: Vec2, offset: (i8, i8), meters: F32) -> Vec2 {
  place + vec2(F32(offset.0), F32(offset.1)) * (meters / 128)
}

test "however the bulls get in each other's way, they all lie down within half a minute" (
  x: u8,
  y: u8,
  orders: [Order; 3],
) {
  place = vec2(F32(x) / 3.5, F32(y) / 5.5)
  var bulls = orders.map(order => Bull(footing(near(place, order.from, 8))))
  for k, order in orders {
    if order.to is some(to) { bulls[k].send_to(near(place, to, 1)) }
  }

  run(edit bulls, 30 * 60)
  for one in bulls { expect one.goal is none }
}

test "on open sand, two bulls give way by the same amount, and by no more than they overlap" (
  offset: (i8, i8),
) {
  from = [vec2(40, 21), near(vec2(40, 21), offset, 3)]
  var both = from.map(at => Bull(at))
  keep_apart(edit both, 1.0 / 60)
  (first, second) = (both[0].body.at - from[0], both[1].body.at - from[1])
  expect (first + second).length() < 0.001
  expect first.length() < max(2.6 - (from[0] - from[1]).length(), 0) + 0.001
}
