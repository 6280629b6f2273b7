import shading { vec2 }

fn track_along(y: F32) -> Tracks {
  var left = Tracks(), walker = Body { at: vec2(10, y), facing: vec2(1, 0) }
  for _ in 0..=24 {
    left.extend(edit walker, depth: 1, width: 0.5, mother: 7)
    walker.at.x += 0.125
  }

  left
}

expect track_along(42).marks.is_empty()

test "a track is unbroken, and is gone after 45 seconds" {
  var left = track_along(20)
  expect left.marks.size == 8 and left.marks[0].from.x == 10 and left.marks[7].to.x == 13
  for i in 1..8 { expect left.marks[i].from == left.marks[i - 1].to }
  left.weather(44)
  expect left.marks.size == 8
  left.weather(2)
  expect left.marks.is_empty()
}
