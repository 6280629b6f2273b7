// The keys, on the page. about.tests has the help that lists them.
import shading { vec2 }
import test_tabs { css, wait }
import ./following
import ./helpers/colors { is_brown }
import ./helpers/reading { name_on_card }
import ./helpers/viewer { Viewer }
import ./story

with test_tabs

test "the keys move the view, send a bull, pause and follow" {
  set_time_limit(12m)
  var seen = Viewer()
  seen.tab.click("Surf")
  seen.press_view_key("left")
  seen.tab.press("b")
  seen.twin.send_bull(seen.lens.center)
  seen.play_and_draw(20)

  // The twin stands still while the page is paused, and they still agree afterward.
  seen.tab.press("p")
  wait(3s)
  seen.tab.click("Play")
  seen.play_and_draw(1)
  expect is_brown(seen.color_at(seen.twin.bulls[0].body.at))
  expect not is_brown(seen.color_at(vec2(41, 23)))

  seen.tab.press("f")
  expect seen.tab.count(css("aside")) == 1
}

test "the keys alone can pick out a pup, and bring its mother home" {
  set_time_limit(6m)
  var seen = Viewer()
  seen.tab.click("Pause")
  while following.family_at(seen.twin, seen.lens.center) is none { seen.press_view_key("left") }

  id = following.family_at(seen.twin, seen.lens.center) else panic("the loop found one")
  seen.tab.press("m")
  expect name_on_card(seen) == story.name(id)
  expect seen.tab.is_visible("She's far out at sea, fishing.")
  seen.tab.press("p")
  wait(200ms)
  expect seen.tab.is_visible("She's making for the place where they last met.")
}
