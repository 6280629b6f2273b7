test "what's under a pinch stays under it" {
  var camera = Camera()
  held = camera.place_under(vec2(300, 200))
  camera.move(Motion { x: 340.0, y: 180.0, dx: 40.0, dy: -20.0, scale: 2.0 })
  expect (camera.place_under(vec2(340, 180)) - held).length() < 0.001
  expect (camera.view().size * 2 - Camera().view().size).length() < 0.001
}

test "no window or gesture shows what's past the edge" (
  width: u16,
  height: u16,
  moves: List<(i16, i16, u8)>,
) {
  var camera = Camera()
  camera.resize(vec2(F32(width), F32(height)))
  for (dx, dy, zoom) in moves {
    camera.move(Motion { x: 10.0, y: 10.0, dx: F64(dx), dy: F64(dy), scale: F64(zoom) / 64.0 })
    seen = camera.view()
    spare = beach.size - seen.top_left - seen.size
    expect min(seen.top_left.x, seen.top_left.y) > -0.001 and min(spare.x, spare.y) > -0.001
  }
}

test "a camera that frames two places comes to show both, on a phone too" {
  var camera = Camera()
  camera.resize(each(vec2(960, 600), vec2(390, 800)))
  for _ in 0..600 { camera.frame(vec2(10, 10), vec2(22, 25), 1.0 / 60) }
  (first, last) = (camera.view().top_left, camera.view().top_left + camera.view().size)
  expect first.x < 10 and first.y < 10 and last.x > 22 and last.y > 25
}
