// Helpers for the tests that look at the page.
import shading { Vec2, direction, vec2 }
import test_tabs { BrowserTab, TestColor, css, open_blank_tab, wait }
import ./camera { Camera }
import ./colony/world { World, step_seconds }

// The page always begins with the same colony. So a test keeps a twin of the colony and of the
// camera, which say where in the picture each thing should be.
pub data Viewer { tab: BrowserTab, twin: World, lens: Camera }

pub fn Viewer.new() -> Viewer {
  tab = open_blank_tab()
  tab.add_gpu()
  tab.resize(960, 600)
  tab.set_frame_rate(10)
  tab.visit("/")
  tab.set_gpu_drawing(false)
  Viewer { tab, twin: World.under_way(), lens: Camera() }
}

// Lets some tenths of a second pass, and draws only the last of them.
pub fn Viewer.watch(edit self, tenths: Int) {
  wait(100ms * (tenths - 1))
  @tab.set_gpu_drawing(true)
  wait(100ms)
  @tab.set_gpu_drawing(false)
  for _ in 0..tenths * 6 { @twin.step(step_seconds) }
}

pub fn Viewer.pixel_of(self, place: Vec2) -> Vec2 {
  (place - @lens.view().top_left) / @lens.view().size * vec2(960, 600)
}

pub fn Viewer.sees(self, place: Vec2) -> Bool {
  pixel = @pixel_of(place)
  80 < pixel.x < 880 and 60 < pixel.y < 540
}

pub fn Viewer.color_at(self, place: Vec2) -> TestColor {
  @tab.color_at(css("canvas"), F64(@pixel_of(place).x), F64(@pixel_of(place).y))
}
