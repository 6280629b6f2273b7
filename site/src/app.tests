import test_tabs { TestColor, css, open_tab }
import ./viewer { Viewer }

with test_tabs

fn is_dark(color: TestColor) -> Bool { color.g < 90 and color.b < 95 }

test "a browser with no GPU is told so" {
  expect open_tab("/").is_visible("This page needs WebGPU.")
}

test "the whole beach has grass at the top, then sand, then sea" {
  set_time_limit(3m)
  var seen = Viewer()
  for _ in 0..6 { seen.tab.scroll_by(css("canvas"), 0.0, 2000.0) }
  seen.watch(3)

  grass = seen.tab.color_at(css("canvas"), 480.0, 5.0)
  sand = seen.tab.color_at(css("canvas"), 480.0, 395.0)
  sea = seen.tab.color_at(css("canvas"), 480.0, 580.0)
  expect grass.g > grass.r + 10 and grass.g >= grass.b
  expect sand.r > 90 and sand.b > sand.r
  expect sea.b > sea.r + 50
}

test "the pups are drawn where they are" {
  set_time_limit(3m)
  var seen = Viewer()
  seen.watch(3)
  places = seen.twin.pups.all.map(one => one.body.at).filter(at => seen.sees(at))
  for at in places[..20] { expect is_dark(seen.color_at(at)) }
}
