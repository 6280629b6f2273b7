import test_tabs { BrowserTab, css, wait }
import ./helpers/viewer { Viewer }

with test_tabs

fn shows_all_of(tab: BrowserTab, target: Str) -> Bool {
  (about, part) = (tab.bounding_box(css("dialog")), tab.bounding_box(target))
  max(about.y, 0.0) <= part.y and part.y + part.height <= about.y + about.height
}

fn expect_about_at_its_top(tab: BrowserTab) {
  expect shows_all_of(tab, css("dialog h2")) and shows_all_of(tab, css("dialog h2 + p"))
  expect not shows_all_of(tab, "Back to the beach")
}

test "About opens at its top every time, in a window that's too small for all of it" {
  set_time_limit(6m)
  seen = Viewer()
  seen.tab.click("Pause")
  for (width, height) in [(320, 568), (1366, 625), (320, 480), (480, 260)] {
    seen.tab.resize(width, height)
    seen.tab.click("About")
    expect_about_at_its_top(seen.tab)

    seen.tab.scroll_by(css("dialog"), 0.0, 5000.0)
    wait(500ms)
    expect shows_all_of(seen.tab, "Back to the beach")
    seen.tab.click("Back to the beach")
    seen.tab.press("?")
    expect_about_at_its_top(seen.tab)

    seen.tab.press("escape")
    expect seen.tab.count(css("dialog")) == 0
  }
}
