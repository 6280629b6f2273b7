import random
import shading { Vec2, vec2 }
import test_tabs { css, role, wait }
import ./colony/world { step_seconds }
import ./helpers/viewer { Viewer }

with test_tabs

const spent = "The sea is spent. Wait for a wave to run out."

fn usual(tool: Tool) -> Text { "{hint(tool)} Drag to look around, and scroll to zoom." }

fn shown_hint(seen: Viewer) -> Text { seen.tab.texts(css(".hint")).join("") }

// Whether there's water over the sand just seaward of a place.
fn is_awash(seen: Viewer, place: Vec2) -> Bool {
  colors = List.filled_by(12, k => seen.color_at(place + vec2(0, F32(k) * 0.35)))
  colors.count(color => color.g > color.r + 40) >= 3
}

test "a ninth tap is told that the sea is spent, for two seconds, and its wave never comes" {
  set_time_limit(24m)
  var seen = Viewer()
  (first_eight, ninth) = (vec2(26, 24), vec2(47, 24))
  seen.tab.click("Pause")
  for _ in 0..8 { _ = seen.twin.send_surf(seen.tap(first_eight)) }
  expect shown_hint(seen) == usual(:surf)
  _ = seen.tap(ninth)
  expect shown_hint(seen) == spent and seen.tab.texts(role(:status)) == [spent]
  wait(1800ms)
  expect shown_hint(seen) == spent
  wait(1200ms)
  expect shown_hint(seen) == usual(:surf)

  seen.tab.click("Play")
  seen.play_and_draw(30)
  expect is_awash(seen, first_eight) and not is_awash(seen, ninth)
  for _ in 0..8 {
    seen.play_and_draw(15)
    expect not is_awash(seen, ninth)
  }
}

test "S is told that the sea is spent whichever tool is chosen, until another is" {
  set_time_limit(3m)
  seen = Viewer()
  seen.tab.click("Bull")
  for _ in 0..8 { seen.tab.press("s") }
  expect shown_hint(seen) == usual(:bull)
  seen.tab.press("s")
  expect shown_hint(seen) == spent
  seen.tab.click("Follow")
  expect shown_hint(seen) == usual(:follow)
}

// The twin says which waves are refused, and `tenths_left` how much longer the hint should say so.
test "whatever the viewer does, the hint says that the sea is spent just when it should" {
  set_time_limit(24m)
  var seen = Viewer(), rng = random.new(1), chosen = Tool.surf, is_paused = false
  var tenths_left = 0, timed_out = 0, ended_by_wave = 0, ended_by_tool = 0
  for _ in 0..300 {
    match rng.below(12) {
      0..=5 => {
        is_sent = if chosen == :surf and rng.chance(0.5) {
          seen.twin.send_surf(seen.tap(vec2(36, 20 + F32(rng.below(12)))))
        } else {
          seen.tab.press("s")
          seen.twin.send_surf(seen.lens.center)
        }

        if is_sent and tenths_left > 0 { ended_by_wave += 1 }
        tenths_left = if is_sent { 0 } else { 20 }
      }
      6 => {
        chosen = if rng.chance(0.5) { :surf } else { :bull }
        seen.tab.click(if chosen == :surf { "Surf" } else { "Bull" })
        if tenths_left > 0 { ended_by_tool += 1 }
        tenths_left = 0
      }
      7 => {
        seen.tab.press("p")
        is_paused = not is_paused
      }
      else => {
        tenths = 1 + rng.below(15)
        if not is_paused {
          for _ in 0..tenths * 6 { seen.twin.step(step_seconds) }
        }

        wait(100ms * tenths)
        if 0 < tenths_left <= tenths { timed_out += 1 }
        tenths_left = max(tenths_left - tenths, 0)
      }
    }

    expect shown_hint(seen) == (if tenths_left > 0 { spent } else { usual(chosen) })
    expect seen.tab.texts(role(:status)).join("") == (if tenths_left > 0 { spent } else { "" })
  }

  expect timed_out > 2 and ended_by_wave > 2 and ended_by_tool > 2
}

test "a wave that the sea itself couldn't send shows nothing" {
  set_time_limit(24m)
  var seen = Viewer()
  var left_alone = copy seen.twin, steps = 0
  while left_alone.surges.is_empty() {
    left_alone.step(step_seconds)
    steps += 1
  }

  // The viewer takes all eight a second before the sea would have sent its first.
  seen.play_and_draw(steps / 6 - 10)
  for _ in 0..8 { seen.tab.press("s") }
  wait(2s)
  expect shown_hint(seen) == usual(:surf)
}
