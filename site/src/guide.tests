// Guiding a mother from the page. colony/guidance.tests has what she does with each tap.
import random
import shading { vec2 }
import test_tabs { css, role, wait }
import ./following
import ./helpers/reading { has_clock, legend, name_on_card }
import ./helpers/viewer { Viewer }
import ./rules/family { Family }
import ./story

with test_tabs

const how_to_play = "Tap a ring that matches her call, or sand to call again."

test "a viewer guides a mother past a stranger to her pup, and then goes on to the next" {
  set_time_limit(12m)
  var seen = Viewer()
  due = seen.twin.mothers.at_sea[0]
  expect seen.begin_guiding() == due and name_on_card(seen) == story.name(due)
  called_at = seen.twin.time - 1.7
  expect seen.tab.has_text(css(".hint"), how_to_play)
  seen.play(30)
  expect legend(seen) == ["71 s left", "last met", "0 ruled out"]
  expect seen.tab.is_visible("She waits. Which one sounds like her?")

  stranger = seen.her().search.leads.filter(pup => pup != due)[0]
  seen.send_to(stranger)
  expect legend(seen)[2] == "1 ruled out"
  seen.steer(seen.twin.pups.all[stranger].body.at)
  expect seen.tab.texts(css(".hint")) == ["She has ruled that one out."]
  seen.play(19)
  expect seen.tab.texts(role(:status)) == ["She has ruled that one out."]
  seen.play(2)
  expect seen.tab.has_text(css(".hint"), how_to_play)

  // Eight seconds pass on the page's clock, and none on the colony's.
  seen.tab.press("p")
  seen.settle_while_paused()
  seen.tab.press("p")
  seen.reunite()
  seconds = (seen.twin.time - called_at).floor().to_int_clamped()
  result = ["Found in {seconds} s, after 1 stranger. Best: {seconds} s"]
  expect seen.tab.texts(css(".result")) == result and not has_clock(seen)

  seen.play_until(colony => colony.mothers.guided() is none)
  expect name_on_card(seen) == story.name(due) and seen.tab.texts(css(".result")) == result
  expect seen.tab.has_text(css(".hint"), "Tap the beach to guide the next mother")
  seen.tab.press("f")
  expect name_on_card(seen) == story.name(seen.guide_next())
  expect has_clock(seen) and seen.tab.count(css(".result")) == 0
}

test "Surf and Bull leave her guided, and Another, Follow, M and closing the card hand her back" {
  set_time_limit(6m)
  var seen = Viewer()
  seen.tab.press("g")
  first = seen.guide_next()
  seen.play(30)
  for tool in ["Bull", "Guide", "Surf"] {
    seen.tab.click(tool)
    expect name_on_card(seen) == story.name(first) and has_clock(seen)
  }

  seen.tab.click("Another")
  second = seen.guide_next()
  expect second != first and name_on_card(seen) == story.name(second) and has_clock(seen)
  seen.tab.click("Follow")
  expect name_on_card(seen) == story.name(second) and legend(seen)[0] == "her pup"

  // Once she's only followed, Another is as it always was.
  seen.tab.click("Another")
  expect not has_clock(seen)
  seen.tab.click("Guide")
  expect has_clock(seen)
  seen.tab.press("m")
  expect not has_clock(seen)
  _ = seen.tap(seen.lens.center)
  expect has_clock(seen)
  seen.tab.click("Stop following")
  expect seen.tab.has_text(css(".hint"), "Tap the beach to guide the next mother")
}

test "G sends her to the middle of the view, once the pause is over" {
  set_time_limit(6m)
  var seen = Viewer()
  _ = seen.begin_guiding()
  seen.tab.click("Pause")
  for _ in 0..3 { seen.tab.press("left") }
  seen.tab.press("g")
  expect seen.tab.has_text(css(".doing"), "She waits.")
  seen.tab.click("Play")
  wait(200ms)
  expect seen.tab.is_visible("She goes to call from there.")
}

test "Guide passes over a mother whose pup Follow has ringed, and she lands in her turn" {
  set_time_limit(6m)
  var seen = Viewer()
  seen.tab.click("Pause")
  iollina = seen.twin.mothers.at_sea[0]
  for tool in ["Guide", "Follow"] {
    seen.tab.click(tool)
    expect name_on_card(seen) == "Iollina"
  }

  seen.tab.click("Guide")
  expect name_on_card(seen) == "Lilly" and has_clock(seen)
  seen.tab.press("f")
  expect name_on_card(seen) == "Tivora" and has_clock(seen)

  // The twin is left alone, so a tap finds Iollina only if she has come as she would have.
  seen.tab.click("Stop following")
  seen.tab.click("Play")
  seen.play_until(colony => colony.mothers.find(iollina)?.errand is some(:approaching(_)))
  seen.tab.click("Pause")
  at = following.places(seen.twin, iollina).0
  seen.drag_until(at, vec2(0, 0))
  _ = seen.follow_seal_at(at)
  expect name_on_card(seen) == "Iollina"
  expect seen.tab.is_visible("That one sounded right. She goes closer.")
}

test "Guide passes over a mother whom a tap has called home, but not one whose card was closed" {
  set_time_limit(6m)
  var seen = Viewer()
  seen.tab.click("Pause")
  _ = seen.follow_seal_at(vec2(31.3, 25.4))
  expect name_on_card(seen) == "Bryllis"
  for _ in 0..2 {
    seen.tab.click("Guide")
    expect name_on_card(seen) == "Iollina" and has_clock(seen)
    seen.tab.click("Stop following")
  }
}

test "F can come back to a mother who was guided, since her pup hasn't been shown" {
  set_time_limit(6m)
  seen = Viewer()
  for button in ["Pause", "Guide"] { seen.tab.click(button) }
  expect name_on_card(seen) == "Iollina"
  for name in ["Lilly", "Iollina", "Lilly"] {
    seen.tab.press("f")
    expect name_on_card(seen) == name and has_clock(seen)
  }
}

test "while she's at sea the view stays put, and M on the sea closes her card and shows nothing" {
  set_time_limit(12m)
  var seen = Viewer()
  seen.tab.click("Pause")
  for _ in 0..12 { seen.press_view_key("down") }
  seen.draw_while_paused()
  places = seen.sample_places()
  before = places.map(at => seen.color_at(at))
  seen.tab.click("Guide")
  expect name_on_card(seen) == "Iollina"
  seen.settle_while_paused()
  seen.draw_while_paused()
  expect places.map(at => seen.color_at(at)) == before and Set.of(before).size > 12

  seen.tab.press("m")
  expect seen.tab.count(css("aside")) == 0
  hint = seen.tab.texts(css(".hint"))[0]
  expect hint.starts_with("Tap the beach to guide the next mother to her pup.")
  seen.tab.press("g")
  expect name_on_card(seen) == "Iollina"
}

// This goes by the card alone, whose legend has the gold ring just when her pup does. The page is
// paused, so the line at sea changes only when a tap calls a mother home.
test "whatever the viewer does, Guide gives the next mother due whose pup hasn't been shown" {
  set_time_limit(12m)
  var seen = Viewer(), rng = random.new(1), shown = Set<Text>(), passed_over = 0
  var line = seen.twin.mothers.at_sea.map(id => story.name(id))
  seen.tab.click("Pause")
  for _ in 0..160 {
    (last, was_guiding) = (name_on_card(seen), has_clock(seen))
    step = ["Guide", "g", "f", "f", "Follow", "m", "m", "Stop following"][rng.below(8)]
    if step == "m" { seen.tab.press(["left", "right"][rng.below(2)]) }
    if step.size == 1 {
      seen.tab.press(step)
    } else if step != "Stop following" or last != "" {
      seen.tab.click(step)
    }

    name = name_on_card(seen)
    if if was_guiding { step == "f" } else { step == "Guide" or step == "g" } {
      due = line.filter(other => not was_guiding or other != last)
      expect has_clock(seen) and name == due.filter(other => not shown.has(other))[0]
      if name != due[0] { passed_over += 1 }
    }

    if has_clock(seen) {
      expect not shown.has(name)
    } else if line.find(name) is some(place) {
      expect legend(seen)[0] == "her pup"
      shown.add(name)
      if step == "m" { line.insert(0, line.remove(place)) }
    }
  }

  expect passed_over > 10 and shown.size > 10
}

test "at each of two calls from one spot, a guided mother has the same three pups to check" {
  set_time_limit(6m)
  var seen = Viewer(), ringed = List<List<Family>>()
  seen.tab.click("Guide")
  id = seen.guide_next()
  for _ in 0..2 {
    seen.play_until(colony => colony.mothers.find(id)?.errand == :calling)
    expect name_on_card(seen) == "Iollina"
    expect seen.tab.texts(css(".doing")) == ["She calls, and has 3 pups to check."]
    ringed.push(seen.her().search.leads.sorted())
    seen.play(40)
    seen.steer(seen.her().body.at)
  }

  expect ringed[0].size == 3 and ringed[0] == ringed[1]
}
