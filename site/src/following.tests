import shading { vec2 }
import test_tabs { css }
import ./story
import ./viewer { Viewer }

test "a tap picks the mother or the pup under it, and nobody in the grass" {
  colony = World.under_way()
  parent = colony.mothers.ashore[0]
  expect family_at(colony, parent.body.at) == parent.id()
  expect family_at(colony, colony.pups.all[400].body.at) == 400
  expect family_at(colony, vec2(36, 0.5)) is none
}

test "another newcomer is a different one, and an empty sea has none" {
  (colony, place) = (World.under_way(), vec2(36, 25))
  [first, second, ..] = newcomers(colony, place) else panic("too few are coming")
  expect first != second and colony.mothers.find(second)?.errand == :returning
  expect newcomers(World(1), place).is_empty()
}

test "nearer newcomers come first" {
  colony = World.under_way()
  from_the_left = newcomers(colony, vec2(0, 25)).map(id => places(colony, id).0.x)
  from_the_right = newcomers(colony, vec2(72, 25)).map(id => places(colony, id).0.x)
  expect from_the_left[0] < 24 and from_the_left[from_the_left.size - 1] > 48
  expect from_the_right[0] > 48 and from_the_right[from_the_right.size - 1] < 24
}

// The last card would be in the way.
fn card_after_tap(seen: Viewer, place: Vec2) -> List<Text> {
  seen.tab.click("Stop following")
  _ = seen.tap(place)
  seen.tab.texts(css("aside h2"))
}

test "a tap on a pup beside a passer-by picks the pup, and one on her picks her" with test_tabs {
  set_time_limit(6m)
  var seen = Viewer()
  seen.tab.click("Pause")
  seen.tab.click("Follow")
  pup_at = vec2(F32(45.7), 17.7)
  expect card_after_tap(seen, pup_at) == ["Lithuna"]
  seen.look()
  ring = seen.color_at(pup_at + vec2(0.55, 0.02))
  expect ring.r > 200 and ring.b < 140

  feren = seen.twin.mothers.ashore.filter(one => story.name(one.id()) == "Feren")[0]
  expect card_after_tap(seen, vec2(45.1, 18.3)) == ["Feren"]
  expect card_after_tap(seen, feren.body.ahead(0.6)) == ["Feren"]

  seen.drag_until(pup_at, vec2(0, 0))
  seen.tab.press("m")
  expect seen.tab.texts(css("aside h2")) == ["Lithuna"]
}
