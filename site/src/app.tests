// The page, in a browser that has no GPU or loses it.
import shading { vec2 }
import test_tabs { open_tab }
import ./helpers/colors { is_brown }
import ./helpers/viewer { Viewer }

with test_tabs

test "a browser with no GPU is told so" {
  expect open_tab("/").is_visible("This page needs WebGPU.")
}

test "the colony goes on from where it was when a lost GPU comes back" {
  set_time_limit(12m)
  var seen = Viewer()
  seen.tab.click("Bull")
  seen.twin.send_bull(seen.tap(vec2(36, 23)))
  seen.play_and_draw(40)
  seen.tab.lose_gpu(missing_for: 1s)
  seen.play_and_draw(30)
  expect is_brown(seen.color_at(seen.twin.bulls[0].body.at))
}
