import shading { Vec2 }
import test_tabs { TestColor, css, open_tab }
import ./colony/beach
import ./viewer { Viewer }

with test_tabs

fn is_dark(color: TestColor) -> Bool { color.g < 90 and color.b < 95 }

fn is_clear_of_mothers(seen: Viewer, at: Vec2) -> Bool {
  not seen.twin.mothers.ashore.any(one => one.body.is_within(4, at))
}

test "a browser with no GPU is told so" {
  expect open_tab("/").is_visible("This page needs WebGPU.")
}

test "the whole beach has grass at the top, then sand, then sea" {
  set_time_limit(3m)
  var seen = Viewer()
  for _ in 0..6 { seen.tab.scroll_by(css("canvas"), 0.0, 2000.0) }
  seen.watch(3)

  grass = seen.tab.color_at(css("canvas"), 480.0, 5.0)
  sand = seen.tab.color_at(css("canvas"), 480.0, 395.0)
  sea = seen.tab.color_at(css("canvas"), 480.0, 580.0)
  expect grass.g > grass.r + 10 and grass.g >= grass.b
  expect sand.r > 90 and sand.b > sand.r
  expect sea.b > sea.r + 50
}

test "the pups are drawn where they are" {
  set_time_limit(3m)
  var seen = Viewer()
  seen.watch(3)
  places = seen.twin.pups.all
    .map(one => one.body.at)
    .filter(at => seen.sees(at) and is_clear_of_mothers(seen, at))
  for at in places[..20] { expect is_dark(seen.color_at(at)) }
}

test "the mothers are drawn where they are, and move with them" {
  set_time_limit(3m)
  var seen = Viewer()
  for _ in 0..2 {
    seen.watch(20)
    places = seen.twin.mothers.ashore
      .map(one => one.body.at)
      .filter(at => seen.sees(at) and beach.on_sand(at) == at)
    expect places.size > 10
    for at in places {
      fur = seen.color_at(at)
      expect fur.r > 120 and fur.r > fur.b - 8
    }
  }
}
