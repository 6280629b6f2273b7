// Where the panels lie in a window. framing.tests has whether a family can be seen past them.
import test_tabs { css }
import ./helpers/boxes { expect_panels_to_fit, is_inside, short_windows }
import ./helpers/viewer { Viewer }

with test_tabs

// One tab is resized again and again, since a page takes seconds to open. A touch screen has larger
// buttons.
test "in any short window, with any hint, the panels fit" {
  set_time_limit(24m)
  var seen = Viewer(has_touch: each(false, true))
  _ = seen.follow_newcomer()
  seen.play_and_draw(200)
  seen.tab.click("Pause")
  for _ in 0..8 { seen.tab.press("s") }
  for (width, height) in short_windows() {
    seen.resize(width, height)
    for tool in ["Surf", "Bull", "Follow"] {
      seen.tab.click(tool)
      expect_panels_to_fit(seen)
    }

    seen.tab.press("s")
    expect seen.tab.has_text(css(".hint"), "The sea is spent.")
    expect_panels_to_fit(seen)

    // The tools keep to one row on any phone.
    if width >= 568 { expect seen.tab.bounding_box(css(".tools")).height < 60.0 }
  }
}

test "a desktop has the card at its top right, and an upright phone has it across the top" {
  set_time_limit(3m)
  var seen = Viewer()
  seen.tab.click("Pause")
  _ = seen.follow_newcomer()
  for (width, height, left, card_width) in [
    (960, 600, 608.0, 336.0), (390, 800, 8.0, 374.0), (320, 480, 8.0, 304.0),
  ] {
    seen.resize(width, height)
    seen.settle_while_paused()
    (card, tools) = (seen.tab.bounding_box(css("aside")), seen.tab.bounding_box(css(".tools")))
    expect (card.x, card.width) == (left, card_width)
    expect (tools.x * 2.0 + tools.width - F64(width)).abs() < 1.0
    expect seen.tab.is_visible(css("header")) == (width == 960)
  }
}

// Each of these is at or beside a width where the style sheet changes, or is one of the smallest.
const guiding_windows: List<(Int, Int)> = [
  (1280, 800), (769, 513), (320, 568), (320, 480), (448, 800), (449, 800), (480, 260), (568, 260),
  (688, 300), (689, 300), (769, 260),
]

fn expect_to_fit_every_window(edit seen: Viewer) {
  for (width, height) in guiding_windows {
    seen.resize(width, height)
    expect_panels_to_fit(seen)
    tools = seen.tab.bounding_box(css(".tools"))
    buttons = seen.tab.bounding_boxes(css(".tools button"))
    expect buttons.size == 6 and buttons.all(button => is_inside(button, tools))
    if width != 480 { expect tools.height < 60.0 }
  }
}

// The card is fullest after a parting, when it has a result, a clock and a sentence of two lines.
test "the four tools and a guided mother's card fit any window, with or without a result" {
  set_time_limit(12m)
  var seen = Viewer(has_touch: each(false, true))
  id = seen.begin_guiding()
  seen.reunite()
  seen.tab.click("Bull")
  seen.twin.send_bull(seen.tap(seen.her().body.at))
  seen.tab.click("Guide")
  seen.play_until(colony => colony.mothers.find(id)?.errand != :nursing)
  seen.tab.click("Pause")
  expect seen.tab.is_visible(css(".result")) and seen.tab.is_visible("75 s left")
  expect_to_fit_every_window(edit seen)

  seen.tab.click("Another")
  expect seen.tab.count(css(".result")) == 0 and seen.tab.is_visible("75 s left")
  expect_to_fit_every_window(edit seen)
}
