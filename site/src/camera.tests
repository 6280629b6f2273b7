import ./following

test "what's under a pinch stays under it" {
  var camera = Camera()
  held = camera.place_under(vec2(300, 200))
  camera.move(Motion { x: 340.0, y: 180.0, dx: 40.0, dy: -20.0, scale: 2.0 })
  expect (camera.place_under(vec2(340, 180)) - held).length() < 0.001
  expect (camera.view().size * 2 - Camera().view().size).length() < 0.001
}

fn expect_only_beach(camera: Camera) {
  seen = camera.view()
  spare = beach.size - seen.top_left - seen.size
  expect min(seen.top_left.x, seen.top_left.y) > -0.001 and min(spare.x, spare.y) > -0.001
}

test "no window or gesture shows what's past the edge" (
  width: u16,
  height: u16,
  moves: List<(i16, i16, u8)>,
) {
  var camera = Camera()
  camera.resize(vec2(F32(width), F32(height)))
  camera.draw_in_bounds()
  for (dx, dy, zoom) in moves {
    camera.move(Motion { x: 10.0, y: 10.0, dx: F64(dx), dy: F64(dy), scale: F64(zoom) / 64.0 })
    expect_only_beach(camera)
  }
}

test "a camera that frames two places comes to show both, on a phone too" {
  var camera = Camera()
  camera.resize(each(vec2(960, 600), vec2(390, 800)))
  for _ in 0..600 { camera.frame(vec2(10, 10), vec2(22, 25), 1.0 / 60) }
  (first, last) = (camera.view().top_left, camera.view().top_left + camera.view().size)
  expect first.x < 10 and first.y < 10 and last.x > 22 and last.y > 25
}

// Whether all of a circle is in the part of the window that the panels leave.
fn Camera.is_clear_around(self, place: Vec2, radius: F32) -> Bool {
  (first, last) = match @clearing {
    :whole => (vec2(0, 0), @window)
    :corner(size) => (vec2(0, 0), size)
    :band(top, bottom) => (vec2(0, top), vec2(@window.x, bottom))
  }

  (before, after) = (place - @place_under(first), @place_under(last) - place)
  min(before.x, before.y) > radius and min(after.x, after.y) > radius
}

test "a pair who are far apart are framed in the clear" {
  (mother_at, pup_at) =
    each((vec2(30, 30), vec2(42, 18)), (vec2(3, 8), vec2(9, 20)), (vec2(62, 28), vec2(55, 25)))
  var camera = Camera()
  camera.resize(vec2(568, 260), clearing: :corner(vec2(320, 180)))
  for _ in 0..600 { camera.frame(mother_at, pup_at, 1.0 / 60) }
  expect camera.is_clear_around(mother_at, 1.1) and camera.is_clear_around(pup_at, 1.1)
}

test "the view stays on the beach for a pair who are clear of the panels from there" {
  (window, clearing) = each(
    (vec2(1280, 800), Clearing.band(197, 709)),
    (vec2(568, 260), Clearing.corner(vec2(320, 180))),
  )
  at = each(vec2(F32(2), 20), vec2(36, 6.5), vec2(36, 34), vec2(55, 20))
  var camera = Camera()
  camera.resize(window, clearing: clearing)
  for _ in 0..1200 { camera.frame(at, at, 1.0 / 60) }
  expect camera.is_clear_around(at, 1.1)
  expect_only_beach(camera)
}

test "after a zoom, gliding keeps that zoom and brings a place to the middle of what's clear" {
  var camera = Camera()
  camera.resize(vec2(568, 260), clearing: :corner(vec2(320, 180)))
  camera.move(Motion { x: 10.0, y: 10.0, scale: 3.0 })
  size = camera.view().size
  for _ in 0..600 { camera.glide_to(vec2(30, 30), 1.0 / 60) }
  expect (camera.place_under(vec2(160, 90)) - vec2(30, 30)).length() < 0.01
  expect camera.view().size == size
}

test "whatever the panels leave clear, the view is never lost, or wider than framing allows" (
  window: (u16, u16),
  clear: (i16, i16),
  is_corner: Bool,
  a: (u8, u8),
  b: (u8, u8),
) {
  var camera = Camera()
  (x, y) = (F32(clear.0), F32(clear.1))
  clearing: Clearing = if is_corner { :corner(vec2(x, y)) } else { :band(x, y) }
  camera.resize(vec2(F32(window.0), F32(window.1)), clearing: clearing)
  widest = (camera.window * 0.15).max(beach.size) * 1.001
  for _ in 0..20 {
    camera.frame(vec2(F32(a.0), F32(a.1)) / 3, vec2(F32(b.0), F32(b.1)) / 3, 0.26)
    size = camera.view().size
    expect camera.center.is_finite() and 0 < size.x < widest.x and 0 < size.y < widest.y
  }
}

// A camera in a window that's at least 480 by 260 or 320 by 480, with the most that the panels take
// of such a window. It has been zoomed and dragged to anywhere.
fn in_any_window(is_short: Bool, extra: (u8, u8), moved: (i16, i16, u8)) -> Camera {
  (wider, taller) = (F32(extra.0).powi(2) / 16, F32(extra.1).powi(2) / 32)
  var camera = Camera()
  if is_short {
    window = vec2(480 + wider, 260 + taller / 8)
    camera.resize(window, clearing: :corner(window - vec2(248, 180)))
  } else {
    window = vec2(320 + wider, 480 + taller)
    camera.resize(window, clearing: :band(245, window.y - 125))
  }

  scale = F64(moved.2) / 64.0
  camera.move(Motion { x: 10.0, y: 10.0, dx: F64(moved.0), dy: F64(moved.1), scale })
  camera
}

// Anywhere that a seal can be, from the grass to where the mothers come in from the sea.
fn anywhere(at: (u8, u8)) -> Vec2 { vec2(F32(at.0) / 255 * 72, 2.5 + F32(at.1) / 255 * 44.5) }

test "wherever a guided mother is, in any window, her earshot and its rings come into the clear" (
  is_short: Bool,
  extra: (u8, u8),
  moved: (i16, i16, u8),
  at: (u8, u8),
) {
  var camera = in_any_window(is_short, extra, moved)
  for _ in 0..120 {
    camera.frame_around(anywhere(at), following.guiding_radius, 0.1)
  }

  expect camera.is_clear_around(anywhere(at), 4.1)
}

// They're too far apart only if a mother would have to be drawn less than ten pixels long.
test "wherever a pair are, in any window, they come into the clear unless they're too far apart" (
  is_short: Bool,
  extra: (u8, u8),
  moved: (i16, i16, u8),
  at: (u8, u8),
  other: (u8, u8),
  apart: u8,
) {
  var camera = in_any_window(is_short, extra, moved)
  room = camera.clearing.size_in(camera.window) * 0.15 - 2.4
  pup_at = anywhere(at)
  mother_at = pup_at + ((anywhere(other) - pup_at) * F32(apart) / 255).max(-room).min(room)
  for _ in 0..120 { camera.frame(mother_at, pup_at, 0.1) }
  expect camera.is_clear_around(mother_at, 1.1) and camera.is_clear_around(pup_at, 1.1)
}

// As on the page, the camera is told of the window again after each gesture.
test "from any framed view, a drag or a zoom makes no jump, and a drag goes no farther out" (
  is_short: Bool,
  extra: (u8, u8),
  at: (u8, u8),
  other: (u8, u8),
  drag: (i8, i8),
  zoom: i8,
) {
  var camera = in_any_window(is_short, extra, (0, 0, 64))
  for _ in 0..120 { camera.frame(anywhere(at), anywhere(other), 0.1) }
  (framed, scale) = (camera.view(), camera.meters_per_pixel())
  (dx, dy, growth) = (F64(drag.0), F64(drag.1), F64(zoom) / 1000.0)
  camera.move(Motion { x: 100.0, y: 100.0, dx, dy })
  camera.resize(camera.window, clearing: camera.clearing)
  moved = (framed.top_left - camera.view().top_left) / scale
  expect moved.x.abs() < F32(dx).abs() + 0.1 and moved.y.abs() < F32(dy).abs() + 0.1

  dragged = camera.view()
  spare_before = dragged.top_left - framed.top_left.min(vec2(0, 0))
  spare_after = (framed.top_left + framed.size).max(beach.size) - dragged.top_left - dragged.size
  expect min(spare_before.x, spare_before.y) > -0.01 and min(spare_after.x, spare_after.y) > -0.01

  (grabbed, is_past_edge) = (camera.place_under(vec2(100, 100)), camera.is_past_edge())
  camera.move(Motion { x: 100.0, y: 100.0, scale: 1.0 / (1.0 + growth) })
  camera.resize(camera.window, clearing: camera.clearing)
  most = dragged.size.length() * F32(growth).abs() + 0.01
  expect (camera.view().size - dragged.size).length() < most
  slip = (camera.place_under(vec2(100, 100)) - grabbed).length()
  expect slip < (if is_past_edge { 0.01 } else { most })
}

test "a drag can go back to a view that's past the edge, until the card is closed" {
  var camera = Camera()
  camera.resize(vec2(320, 568), clearing: :band(189, 445))
  for _ in 0..120 {
    camera.frame_around(vec2(71, 4), following.guiding_radius, 0.1)
  }

  framed = copy camera.center
  (away, back) = (
    Motion { x: 9.0, y: 9.0, dx: 300.0, dy: -300.0 },
    Motion { x: 9.0, y: 9.0, dx: -300.0, dy: 300.0 },
  )
  camera.move(away)
  expect (camera.center - framed - vec2(-300, 300) * camera.meters_per_pixel()).length() < 0.001
  camera.move(back)
  camera.resize(camera.window)
  camera.draw_in_bounds()
  expect (camera.center - framed).length() < 0.001

  camera.move(away)
  camera.resize(camera.window)
  camera.draw_in_bounds()
  camera.move(back)
  expect_only_beach(camera)
}

test "after a zoom out, a guided mother's earshot stays in the clear" (at: (u8, u8)) {
  var camera = in_any_window(true, (0, 0), (0, 0, 64))
  for _ in 0..120 {
    camera.frame_around(anywhere(at), following.guiding_radius, 0.1)
  }

  camera.move(Motion { x: 10.0, y: 10.0, scale: 0.8 })
  for _ in 0..120 {
    camera.glide_to(anywhere(at), 0.1, radius: following.guiding_radius)
  }

  expect camera.is_clear_around(anywhere(at), 4.1)
}
