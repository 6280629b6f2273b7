import test_tabs { css, open_blank_tab, open_tab, wait }

with test_tabs

test "a browser with no GPU is told so" {
  expect open_tab("/").is_visible("This page needs WebGPU.")
}

test "the whole beach has grass at the top, then sand, then sea" {
  tab = open_blank_tab()
  tab.add_gpu()
  tab.resize(720, 460)
  tab.visit("/")
  for _ in 0..4 { tab.scroll_by(css("canvas"), 0.0, 2000.0) }
  wait(50ms)

  grass = tab.color_at(css("canvas"), 360.0, 10.0)
  sand = tab.color_at(css("canvas"), 360.0, 200.0)
  sea = tab.color_at(css("canvas"), 360.0, 440.0)
  expect grass.g > grass.r + 10 and grass.g >= grass.b
  expect sand.r > 90 and sand.b > sand.r
  expect sea.b > sea.r + 50
}
