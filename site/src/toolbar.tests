import shading { Vec2, vec2 }
import test_tabs { css, role, wait }
import ./viewer { Viewer }

with test_tabs

const spent = "The sea is spent. Wait for a wave to run out."

fn usual(tool: Tool) -> Text { "{hint(tool)} Drag to look around, and scroll to zoom." }

fn shown_hint(seen: Viewer) -> Text { seen.tab.texts(css(".hint")).join("") }

// Whether there's water over the sand just seaward of a place.
fn is_awash(seen: Viewer, place: Vec2) -> Bool {
  colors = List.filled_by(12, k => seen.color_at(place + vec2(0, F32(k) * 0.35)))
  colors.count(color => color.g > color.r + 40) >= 3
}

test "a ninth tap is told that the sea is spent, for two seconds, and its wave never comes" {
  set_time_limit(6m)
  var seen = Viewer()
  (first_eight, ninth) = (vec2(26, 24), vec2(47, 24))
  seen.tab.click("Pause")
  for _ in 0..8 { seen.twin.send_surf(seen.tap(first_eight)) }
  expect shown_hint(seen) == usual(:surf)
  _ = seen.tap(ninth)
  expect shown_hint(seen) == spent and seen.tab.texts(role(:status)) == [spent]
  wait(1800ms)
  expect shown_hint(seen) == spent
  wait(1200ms)
  expect shown_hint(seen) == usual(:surf)

  seen.tab.click("Play")
  seen.watch(30)
  expect is_awash(seen, first_eight) and not is_awash(seen, ninth)
  for _ in 0..8 {
    seen.watch(15)
    expect not is_awash(seen, ninth)
  }
}

test "S is told that the sea is spent whichever tool is chosen, until another is" {
  set_time_limit(3m)
  seen = Viewer()
  seen.tab.click("Bull")
  for _ in 0..8 { seen.tab.press("s") }
  expect shown_hint(seen) == usual(:bull)
  seen.tab.press("s")
  expect shown_hint(seen) == spent
  seen.tab.click("Follow")
  expect shown_hint(seen) == usual(:follow)
}
