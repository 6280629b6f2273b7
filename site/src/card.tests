// Who's on the card, and what it says. guide.tests has a guided mother's.
import shading { vec2 }
import test_tabs { css }
import ./following
import ./helpers/reading { name_on_card }
import ./helpers/viewer { Viewer }
import ./visit { Opening }

with test_tabs

test "the card tells her story from the search to the meal, and the title keeps count" {
  set_time_limit(12m)
  var seen = Viewer()
  id = seen.follow_newcomer()
  seen.play_and_draw(1)
  expect name_on_card(seen) == story.name(id)
  expect seen.tab.is_visible("She's making for the place where they last met.")
  expect seen.tab.count(css(`.milk [style="width: 80%;"]`)) == 1
  expect seen.tab.texts(css(".milk b")) == ["1,200 ml", "{seen.twin.milk.bellies[id]} ml"]

  seen.play_until_and_draw(colony => colony.milk.loads[id] < 900)
  (colony, parent) = (seen.twin, seen.twin.mothers.find(id) else panic("she has gone"))
  expect seen.tab.is_visible("It's hers! Her pup drinks.")
  expect seen.tab.is_visible("{parent.search.rejected.size} ruled out")
  expect seen.tab.texts(css(".milk b"))
    == ["{colony.milk.loads[id]} ml", "{colony.milk.bellies[id]} ml"]
  expect seen.tab.texts(css(".census li")) == [
    "2,400 pups",
    "{colony.mothers.ashore.count(one => one.search.recognized is none)} searching",
    "{colony.mothers.ashore.count(one => one.errand == :nursing)} nursing",
    "{colony.reunions.total} reunions",
  ]

  seen.tab.click("Another")
  expect name_on_card(seen) != story.name(id) and seen.tab.count(css("aside")) == 1
  seen.tab.click("Stop following")
  expect seen.tab.count(css("aside")) == 0
}

test "choosing Follow again leaves the same mother on the card" {
  set_time_limit(6m)
  seen = Viewer()
  for button in ["Pause", "Follow"] { seen.tab.click(button) }
  expect name_on_card(seen) == "Sollika"
  for button in ["Surf", "Follow"] { seen.tab.click(button) }
  expect name_on_card(seen) == "Sollika"
}

test "tapping a pup whose mother is at sea brings her home" {
  set_time_limit(3m)
  var seen = Viewer()
  id = seen.follow_seal_at(seen.twin.pups.all[seen.twin.pups.near(vec2(38, 26), 2)[0]].body.at)
  expect seen.twin.mothers.at_sea.has(id)
  seen.play_and_draw(2)
  expect name_on_card(seen) == story.name(id)
  expect seen.tab.is_visible("She's making for the place where they last met.")
}

test "Another and F give every mother on her way a turn, and then start over" {
  set_time_limit(3m)
  seen = Viewer()
  seen.tab.click("Pause")
  coming = seen.twin.mothers.ashore.filter(one => one.errand == :returning)
  expect coming.size >= 3

  seen.tab.click("Follow")
  var shown: List<Text> = [name_on_card(seen)]
  for press in 1..coming.size {
    if press % 3 == 0 { seen.tab.press("f") } else { seen.tab.click("Another") }
    shown.push(name_on_card(seen))
  }

  expect shown.sorted() == coming.map(one => story.name(one.id())).sorted()
  seen.tab.click("Another")
  expect shown[..shown.size - 1].has(name_on_card(seen))
}

test "a tapped mother has had her turn, until the card is closed" {
  set_time_limit(3m)
  var seen = Viewer()
  seen.tab.click("Pause")
  nearest = following.newcomers(seen.twin, seen.lens.center)[0]
  coming = seen.twin.mothers.ashore.count(one => one.errand == :returning)
  expect seen.follow_seal_at(following.places(seen.twin, nearest).0) == nearest
  var shown: List<Text> = [name_on_card(seen)]
  while shown.size < coming - 1 {
    seen.tab.click("Another")
    expect not shown.has(name_on_card(seen))
    shown.push(name_on_card(seen))
  }

  // Only a far one is still waiting, and a new card doesn't go to her.
  seen.tab.click("Stop following")
  seen.tab.click("Follow")
  expect shown.has(name_on_card(seen))
}

// A minute in there are always several on their way, and at the very start there's just one.
data AtFirstLanding {}

AtFirstLanding is Opening {
  fn tenths(self) -> Int { 1 }
}

test "with nobody else on her way, the card stays" with Opening = AtFirstLanding {} {
  set_time_limit(3m)
  seen = Viewer(opening_tenths: 1)
  seen.tab.click("Pause")
  [only] = seen.twin.mothers.ashore else panic("more than one has landed")
  seen.tab.click("Follow")
  expect seen.tab.texts(css(".census li"))[1] == "1 searching"
  expect name_on_card(seen) == story.name(only.id())
  seen.tab.click("Another")
  expect name_on_card(seen) == story.name(only.id())
  seen.tab.press("f")
  expect name_on_card(seen) == story.name(only.id())
}
