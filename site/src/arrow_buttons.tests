// The arrows, on the page. arrows.tests has the rules that place them.
import shading { Vec2, vec2 }
import test_tabs { BoundingBox, css, role }
import ./colony/world { World }
import ./following
import ./helpers/boxes { is_inside, panels, window_box }
import ./helpers/reading { color_on_card }
import ./helpers/viewer { Viewer }
import ./rules/family { Family }
import ./story

with test_tabs

fn middle_of(seen: Viewer, label: Str) -> (F64, F64) {
  box = seen.tab.bounding_box(label)
  (box.x + box.width / 2.0, box.y + box.height / 2.0)
}

fn style(seen: Viewer, target: Str, property: Str) -> Text {
  all = seen.tab.attribute(target, "style") else panic("it has no style")
  (all.cut_text("{property}: ").1 else panic("it has no {property}")).cut(';').0
}

// Clockwise from the right.
fn degrees(seen: Viewer, label: Str) -> Int {
  radians = style(seen, css(`[aria-label="` + label + `"] svg`), "rotate").replace("rad", "")
  ((radians.to_float() else panic("it isn't turned")) * 57.2958).round().to_int_clamped()
}

// A searching mother whose pup is 9.4 meters to her right.
fn far_from_her_pup(colony: World) -> Family? {
  colony.mothers.ashore
    .first_where(one => {
      one.is_searching()
        and colony.pups.all[one.id()].body.is_within(0.15, one.body.at + vec2(9.4, 0))
    })
    ?.id()
}

// The page's view is where the twin's is, if the same drag leaves an arrow halfway up the edge.
fn expect_view_to_have_kept_up(edit seen: Viewer, id: Family) {
  expect seen.arrows().is_empty()
  seen.drag_until(following.places(seen.twin, id).1, vec2(-20, 0))
  expect middle_of(seen, "Her pup, 20 m away") == (28.0, 400.0)
}

test "arrows point to a family that's dragged out of view, and a tap or C brings it back" {
  set_time_limit(12m)
  var seen = Viewer(1280, 800)
  seen.play_until(colony => far_from_her_pup(colony) is not none)
  seen.tab.click("Pause")

  // With the sea spent, the hint would tell of any tap that tried to send a wave.
  while seen.twin.send_surf(seen.tap(vec2(52, 33))) {}
  id = far_from_her_pup(seen.twin) else panic("she has gone")
  (mother_at, pup_at) = following.places(seen.twin, id)
  expect seen.follow_seal_at(mother_at) == id
  seen.settle_while_paused()
  expect seen.arrows().is_empty()

  seen.drag_until(pup_at, vec2(7, 2))
  seen.zoom_until(20)
  seen.drag_until(pup_at, vec2(14.4, 0))
  expect seen.arrows() == ["Her pup, 14 m away"] and seen.tab.texts(css(".arrow")) == ["14 m"]
  expect middle_of(seen, "Her pup, 14 m away") == (1252.0, 400.0)
  expect degrees(seen, "Her pup, 14 m away") == 0
  expect style(seen, "Her pup, 14 m away", "color") == "rgb(255, 210, 77)"

  seen.drag_until(mother_at, vec2(-12, -9))
  (gold, hers) = ("Her pup, 9 m away", "{story.name(id)}, 15 m away")
  expect seen.arrows() == [gold, hers] and seen.tab.texts(css(".arrow")) == ["9 m", "15 m"]
  expect 510.0 < middle_of(seen, gold).0 < 535.0 and middle_of(seen, gold).1 == 28.0
  expect middle_of(seen, hers) == (28.0, 114.0) and -120 < degrees(seen, hers) < -115
  expect not seen.tab.bounding_box(hers).overlaps(seen.tab.bounding_box(css("header")))
  her_color = color_on_card(seen).map(part => part.to_fixed(0)).join(", ")
  expect style(seen, hers, "color") == "rgb({her_color})"

  seen.tab.click("Surf")
  card = seen.tab.texts(css("aside, .census"))
  seen.come_back_by_arrow(hers)
  expect seen.tab.texts(role(:status)).join("") == ""
  seen.settle_while_paused()
  expect seen.arrows().is_empty() and seen.tab.is_visible("Play")
  expect seen.tab.texts(css("aside, .census")) == card

  for _ in 0..2 {
    seen.tab.click("Play")
    seen.play(80)
    seen.tab.click("Pause")
    expect_view_to_have_kept_up(edit seen, id)
    seen.come_back_by_key()
  }
}

fn meters_to(seen: Viewer, place: Vec2) -> Text {
  F64((place - seen.lens.center).length()).to_fixed(0)
}

test "a nursing pair have one arrow, then two until she's far out, and none without the card" {
  set_time_limit(24m)
  var seen = Viewer()
  nursing =
    seen.twin.mothers.ashore.filter(one => one.errand == :nursing and seen.sees(one.body.at))
  id = seen.follow_seal_at(nursing[0].body.at)
  seen.drag_until(following.places(seen.twin, id).1, vec2(0, 15))
  expect seen.arrows() == ["Her pup, 15 m away"]

  seen.play_until(colony => colony.mothers.find(id)?.errand == :leaving)
  seen.play(20)
  (mother_at, pup_at) =
    (seen.twin.mothers.find(id)?.body.at else vec2(0, 0), seen.twin.pups.all[id].body.at)
  expect seen.arrows() == [
    "Her pup, {meters_to(seen, pup_at)} m away",
    "{story.name(id)}, {meters_to(seen, mother_at)} m away",
  ]

  seen.play_until(colony => colony.mothers.find(id) is none)
  expect seen.tab.is_visible("She's far out at sea, fishing.")
  expect seen.arrows() == ["Her pup, {meters_to(seen, seen.twin.pups.all[id].body.at)} m away"]

  seen.tab.click("Stop following")
  expect seen.arrows().is_empty()
}

test "a guided mother's arrow doesn't steer her, and her pup has none until she's handed back" {
  set_time_limit(12m)
  var seen = Viewer()
  id = seen.begin_guiding()
  seen.drag_until(seen.her().body.at, vec2(0, -14))
  hers = "{story.name(id)}, 14 m away"
  expect seen.arrows() == [hers]

  seen.come_back_by_arrow(hers)
  seen.play(50)
  expect seen.arrows().is_empty() and seen.tab.has_text(css(".doing"), "She waits.")
  seen.tab.click("Pause")
  seen.drag_until(seen.her().body.at, vec2(0, -14))
  expect seen.arrows() == [hers] and middle_of(seen, hers) == (480.0, 28.0)

  seen.tab.click("Follow")
  expect seen.arrows().size == 2 and seen.arrows()[0].starts_with("Her pup, ")
}

fn expect_both_arrows_to_fit(seen: Viewer) {
  [gold, hers] = seen.tab.bounding_boxes(css(".arrow")) else panic("there aren't two arrows")
  expect not gold.overlaps(hers) and not seen.tab.overflows_horizontally(css(".arrow"))
  boxes = panels(seen.tab)
  for box in [gold, hers] {
    expect is_inside(box, window_box(seen)) and min(box.width, box.height) >= 44.0
    expect not boxes.any(panel => panel.overlaps(box))
  }
}

// Whether the line from the window's middle to a place passes behind a panel.
fn is_beyond(seen: Viewer, place: Vec2, panel: BoundingBox) -> Bool {
  List
    .filled_by(100, k => seen.pixel_of(seen.lens.center.mix(place, F32(k) / 100)).to_f64())
    .any(at => panel.overlaps(BoundingBox { x: at.x, y: at.y, width: 1.0, height: 1.0 }))
}

test "on a phone, both arrows can be read and tapped, beyond the card or beyond the tools" {
  set_time_limit(12m)
  (width, height, across, past_card, past_tools) = each(
    (320, 568, 8, vec2(F32(0), -12), vec2(F32(0), 12)),
    (568, 260, 14, vec2(F32(12), -2), vec2(F32(-5), 8)),
    (480, 260, 14, vec2(F32(12), -2), vec2(F32(-5), 8)),
  )
  var seen = Viewer(width, height, has_touch: true)
  id = seen.follow_newcomer()
  seen.play(140)
  seen.tab.click("Pause")
  expect seen.twin.mothers.find(id) is some(one) and one.is_searching()
  (mother_at, pup_at) = following.places(seen.twin, id)
  for k, (panel, offset) in [("aside", past_card), (".tools", past_tools)] {
    seen.drag_until(mother_at, vec2(3, 3))
    seen.zoom_until(F32(across))
    seen.drag_until(mother_at.mix(pup_at, 0.5), offset)
    box = seen.tab.bounding_box(css(panel))
    expect is_beyond(seen, mother_at, box) and is_beyond(seen, pup_at, box)
    expect_both_arrows_to_fit(seen)

    seen.come_back_by_arrow(seen.arrows()[k], by_finger: true)
    seen.settle_while_paused()
    expect seen.arrows().is_empty()
  }
}
