import ./following

test "what's under a pinch stays under it" {
  var camera = Camera()
  held = camera.place_under(vec2(300, 200))
  camera.move(Motion { x: 340.0, y: 180.0, dx: 40.0, dy: -20.0, scale: 2.0 })
  expect (camera.place_under(vec2(340, 180)) - held).length() < 0.001
  expect (camera.view().size * 2 - Camera().view().size).length() < 0.001
}

fn expect_only_beach(camera: Camera) {
  seen = camera.view()
  spare = beach.size - seen.top_left - seen.size
  expect min(seen.top_left.x, seen.top_left.y) > -0.001 and min(spare.x, spare.y) > -0.001
}

test "no window or gesture shows what's past the edge" (
  width: u16,
  height: u16,
  moves: List<(i16, i16, u8)>,
) {
  var camera = Camera()
  camera.resize(vec2(F32(width), F32(height)))
  for (dx, dy, zoom) in moves {
    camera.move(Motion { x: 10.0, y: 10.0, dx: F64(dx), dy: F64(dy), scale: F64(zoom) / 64.0 })
    expect_only_beach(camera)
  }
}

test "a camera that frames two places comes to show both, on a phone too" {
  var camera = Camera()
  camera.resize(each(vec2(960, 600), vec2(390, 800)))
  for _ in 0..600 { camera.frame(vec2(10, 10), vec2(22, 25), 1.0 / 60) }
  (first, last) = (camera.view().top_left, camera.view().top_left + camera.view().size)
  expect first.x < 10 and first.y < 10 and last.x > 22 and last.y > 25
}

// Whether a seal at this place is in the corner that the panels leave.
fn Camera.shows_in_the_clear(self, place: Vec2) -> Bool {
  (first, last) = (@place_under(vec2(0, @top)), @place_under(@clear else @window))
  first.x < place.x - 0.7
    and first.y < place.y - 0.7
    and place.x + 0.7 < last.x
    and place.y + 0.7 < last.y
}

// The last few meters of the beach's right end lie under the card even in the closest view.
test "a pair who are together are framed in the clear, anywhere but at the right end" (
  wider: u8,
  taller: u8,
  x: u8,
  y: u8,
) {
  window = vec2(568 + F32(wider) * 1.5, 260 + F32(taller))
  pup_at = beach.on_sand(vec2(F32(x) / 255 * 66, F32(y) / 255 * 36))
  var camera = Camera()
  camera.resize(window, clear: window - vec2(248, 100))
  for _ in 0..600 { camera.frame(pup_at + vec2(0.35, 0.35), pup_at, 1.0 / 60) }
  expect camera.shows_in_the_clear(pup_at) and camera.shows_in_the_clear(pup_at + vec2(0.35, 0.35))
}

test "a pair who are far apart are framed in the clear" {
  (mother_at, pup_at) =
    each((vec2(30, 30), vec2(42, 18)), (vec2(3, 8), vec2(9, 20)), (vec2(62, 28), vec2(55, 25)))
  var camera = Camera()
  camera.resize(vec2(568, 260), clear: vec2(320, 180))
  for _ in 0..600 { camera.frame(mother_at, pup_at, 1.0 / 60) }
  expect camera.shows_in_the_clear(mother_at) and camera.shows_in_the_clear(pup_at)
}

// The card ends and the hint begins at these heights in the real page.
test "under a card at the top, a mother is framed in the clear, from the grass to the sea" (
  x: u8,
  y: u8,
) {
  (window, top, bottom) =
    each((vec2(320, 568), 189, 445), (vec2(390, 800), 189, 680), (vec2(1280, 800), 197, 709))
  at = beach.on_sand(vec2(F32(x) / 255 * 72, F32(y) / 255 * 36))
  var camera = Camera()
  camera.resize(window, clear: vec2(window.x, F32(bottom)), top: F32(top))
  for _ in 0..600 { camera.frame(at, at, 1.0 / 60, room: 8.4) }

  // Even in the closest view the card hides the top 3.1 meters, and the sand starts at 3.4.
  expect camera.shows_in_the_clear(vec2(at.x, max(at.y, 3.85)))
  expect camera.place_under(vec2(0, F32(top))).y < at.y - 0.25
  expect_only_beach(camera)
}

test "after a zoom, gliding keeps that zoom and brings a place to the middle of what's clear" {
  var camera = Camera()
  camera.resize(vec2(568, 260), clear: vec2(320, 180))
  camera.move(Motion { x: 10.0, y: 10.0, scale: 3.0 })
  size = camera.view().size
  for _ in 0..600 { camera.glide_to(vec2(30, 30), 1.0 / 60) }
  expect (camera.place_under(vec2(160, 90)) - vec2(30, 30)).length() < 0.01
  expect camera.view().size == size
}

test "whatever the panels leave clear, framing shows nothing past the edge" (
  window: (u16, u16),
  clear: (i16, i16),
  a: (u8, u8),
  b: (u8, u8),
) {
  var camera = Camera()
  camera.resize(vec2(F32(window.0), F32(window.1)), clear: vec2(F32(clear.0), F32(clear.1)))
  for _ in 0..20 {
    camera.frame(vec2(F32(a.0), F32(a.1)) / 3, vec2(F32(b.0), F32(b.1)) / 3, 0.26)
    expect_only_beach(camera)
  }
}

// A camera in a window that's at least 480 by 260 or 320 by 480, with the most that the panels take
// of such a window. It has been zoomed and dragged to anywhere.
fn in_any_window(is_short: Bool, extra: (u8, u8), moved: (i16, i16, u8)) -> Camera {
  (wider, taller) = (F32(extra.0).powi(2) / 16, F32(extra.1).powi(2) / 32)
  var camera = Camera()
  if is_short {
    window = vec2(480 + wider, 260 + taller / 8)
    camera.resize(window, clear: window - vec2(248, 180))
  } else {
    window = vec2(320 + wider, 480 + taller)
    camera.resize(window, clear: window - vec2(0, 125), top: 245)
  }

  scale = F64(moved.2) / 64.0
  camera.move(Motion { x: 10.0, y: 10.0, dx: F64(moved.0), dy: F64(moved.1), scale })
  camera
}

// Anywhere that a seal can be, from the grass to where the mothers come in from the sea.
fn anywhere(at: (u8, u8)) -> Vec2 { vec2(F32(at.0) / 255 * 72, 2.5 + F32(at.1) / 255 * 44.5) }

fn Camera.is_clear_around(self, place: Vec2, radius: F32) -> Bool {
  @shows_in_the_clear(place - (radius - 0.7)) and @shows_in_the_clear(place + (radius - 0.7))
}

test "wherever a guided mother is, in any window, her earshot and its rings come into the clear" (
  is_short: Bool,
  extra: (u8, u8),
  moved: (i16, i16, u8),
  at: (u8, u8),
) {
  var camera = in_any_window(is_short, extra, moved)
  for _ in 0..120 {
    camera.frame(anywhere(at), anywhere(at), 0.1, room: following.guiding_room)
  }

  expect camera.is_clear_around(anywhere(at), 4.1)
}

// They're too far apart only if a mother would have to be drawn less than ten pixels long.
test "wherever a pair are, in any window, they come into the clear unless they're too far apart" (
  is_short: Bool,
  extra: (u8, u8),
  moved: (i16, i16, u8),
  at: (u8, u8),
  other: (u8, u8),
  apart: u8,
) {
  var camera = in_any_window(is_short, extra, moved)
  room = ((camera.clear else camera.window) - vec2(0, camera.top)) * 0.15 - 2.4
  pup_at = anywhere(at)
  mother_at = pup_at + ((anywhere(other) - pup_at) * F32(apart) / 255).max(-room).min(room)
  for _ in 0..120 { camera.frame(mother_at, pup_at, 0.1) }
  expect camera.is_clear_around(mother_at, 1.1) and camera.is_clear_around(pup_at, 1.1)
}
