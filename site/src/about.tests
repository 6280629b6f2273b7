// About, which explains the page and lists its keys.
import test_tabs { BrowserTab, css, wait }
import ./helpers/viewer { Viewer }

with test_tabs

fn shows_all_of(tab: BrowserTab, target: Str) -> Bool {
  (about, part) = (tab.bounding_box(css("dialog")), tab.bounding_box(target))
  max(about.y, 0.0) <= part.y and part.y + part.height <= about.y + about.height
}

fn expect_about_at_its_top(tab: BrowserTab) {
  expect shows_all_of(tab, css("dialog h2")) and shows_all_of(tab, css("dialog h2 + p"))
  expect not shows_all_of(tab, "Back to the beach")
}

test "About opens at its top every time, in a window that's too small for all of it" {
  set_time_limit(6m)
  seen = Viewer()
  seen.tab.click("Pause")
  for (width, height) in [(320, 568), (1366, 625), (320, 480), (480, 260)] {
    seen.tab.resize(width, height)
    seen.tab.click("About")
    expect_about_at_its_top(seen.tab)

    seen.tab.scroll_by(css("dialog"), 0.0, 5000.0)
    wait(500ms)
    expect shows_all_of(seen.tab, "Back to the beach")
    seen.tab.click("Back to the beach")
    seen.tab.press("?")
    expect_about_at_its_top(seen.tab)

    seen.tab.press("escape")
    expect seen.tab.count(css("dialog")) == 0
  }
}

test "About explains the arrows, and all of it shows at 1280 by 800" {
  set_time_limit(3m)
  seen = Viewer(1280, 800)
  seen.tab.click("About")
  expect seen.tab.has_text(css("dialog"), "Tap an arrow, or press C")
  (about, heading) = (seen.tab.bounding_box(css("dialog")), seen.tab.bounding_box(css("dialog h2")))
  back = seen.tab.bounding_box("Back to the beach")
  expect about.y < heading.y and back.y + back.height < about.y + about.height
}

test "? opens About over a card, and it explains Guide and lists the keys until it's closed" {
  set_time_limit(6m)
  seen = Viewer()
  seen.tab.press("f")
  seen.tab.press("?")
  expect seen.tab.has_text(css("dialog"), "With Guide, you do the listening.")
  expect seen.tab.is_visible("Pause or play")
  expect seen.tab.is_visible("Come back to the family on the card")
  seen.tab.click("Back to the beach")
  expect not seen.tab.is_visible("Pause or play")
}

test "the other keys do nothing while About is open" {
  set_time_limit(6m)
  seen = Viewer()
  for button in ["Pause", "About"] { seen.tab.click(button) }
  for key in ["f", "g", "p", "escape"] { seen.tab.press(key) }
  expect seen.tab.count(css("dialog, aside")) == 0 and seen.tab.is_visible("Play")
}
