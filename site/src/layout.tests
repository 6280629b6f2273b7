// Where the panels lie in a window, and whether the followed family can be seen past them.
import random
import shading { Vec2, direction, vec2 }
import test_tabs { BoundingBox, css }
import ./following
import ./helpers/boxes { is_inside, panels, window_box }
import ./helpers/sight { expect_earshot_in_sight, expect_family_in_sight, is_in_sight }
import ./helpers/viewer { Viewer }

with test_tabs

fn expect_panels_to_fit(seen: Viewer) {
  (window, card, boxes) = (window_box(seen), seen.tab.bounding_box(css("aside")), panels(seen.tab))
  is_short = window.height <= 512.0 and window.height < window.width
  if is_short {
    expect card.width * card.height * 3.0 <= window.width * window.height
  }

  for k, box in boxes {
    expect is_inside(box, window) and not boxes[..k].any(other => other.overlaps(box))
  }

  // The ring, the name, two buttons, the sentence, two bars with their words, and the legend.
  parts = seen.tab.bounding_boxes(css("aside :is(.who > *, .doing, .result, .milk > *, li)"))
  expect parts.size == 14 + seen.tab.count(css(".result"))
    and not seen.tab.overflows_horizontally(css("aside, aside :is(h2, p, span, b, li, button)"))
  for k, part in parts {
    expect is_inside(part, card) and not parts[..k].any(other => other.overlaps(part))
  }
}

test "on a sideways phone, a nursing pair are in sight, and the card covers a third at most" {
  set_time_limit(6m)
  (width, height) = each((568, 260), (667, 320), (844, 340))
  var seen = Viewer(width, height, has_touch: true)
  nursing = seen.twin.mothers.ashore.filter(one => one.errand == :nursing)
  _ = seen.follow_seal_at(nursing.filter(one => one.body.is_within(9, vec2(36, 25)))[0].body.at)
  seen.play_and_draw(80)
  expect seen.tab.is_visible("It's hers! Her pup drinks.")
  expect_family_in_sight(seen)
  expect_panels_to_fit(seen)
}

test "on a sideways phone, a searching mother, her pup and their meeting place are in sight" {
  set_time_limit(6m)
  var seen = Viewer(667, 320)
  id = seen.follow_newcomer()
  seen.play_and_draw(200)
  expect seen.twin.mothers.find(id) is some(one)
    and one.is_searching()
    and is_in_sight(seen, one.meeting_place)
  expect_family_in_sight(seen)
}

// One tab is resized again and again, since a page takes seconds to open. A touch screen has larger
// buttons.
test "in any short window, with any hint, the panels fit and the family is in sight" {
  set_time_limit(24m)
  var seen = Viewer(has_touch: each(false, true)), rng = random.new(1)
  _ = seen.follow_newcomer()
  seen.play_and_draw(200)
  seen.tab.click("Pause")
  for _ in 0..8 { seen.tab.press("s") }
  var windows: List<(Int, Int)> = [(480, 260), (568, 260), (768, 512), (769, 260), (1000, 512)]
  for _ in 0..15 { windows.push((520 + rng.below(481), 260 + rng.below(253))) }
  for (width, height) in windows {
    seen.tab.click("Follow")
    seen.resize(width, height)
    seen.settle_while_paused()
    expect_family_in_sight(seen)
    for tool in ["Surf", "Bull", "Follow"] {
      seen.tab.click(tool)
      expect_panels_to_fit(seen)
    }

    seen.tab.press("s")
    expect seen.tab.has_text(css(".hint"), "The sea is spent.")
    expect_panels_to_fit(seen)

    // The tools keep to one row on any phone.
    if width >= 568 { expect seen.tab.bounding_box(css(".tools")).height < 60.0 }
  }
}

test "a desktop has the card at its top right, and an upright phone has it across the top" {
  set_time_limit(3m)
  var seen = Viewer()
  seen.tab.click("Pause")
  _ = seen.follow_newcomer()
  for (width, height, left, card_width) in [
    (960, 600, 608.0, 336.0), (390, 800, 8.0, 374.0), (320, 480, 8.0, 304.0),
  ] {
    seen.resize(width, height)
    seen.settle_while_paused()
    (card, tools) = (seen.tab.bounding_box(css("aside")), seen.tab.bounding_box(css(".tools")))
    expect (card.x, card.width) == (left, card_width)
    expect (tools.x * 2.0 + tools.width - F64(width)).abs() < 1.0
    expect seen.tab.is_visible(css("header")) == (width == 960)
  }
}

// Each of these is at or beside a width where the style sheet changes, or is one of the smallest.
const guiding_windows: List<(Int, Int)> = [
  (1280, 800), (769, 513), (320, 568), (320, 480), (448, 800), (449, 800), (480, 260), (568, 260),
  (688, 300), (689, 300), (769, 260),
]

fn expect_to_fit_every_window(edit seen: Viewer) {
  for (width, height) in guiding_windows {
    seen.resize(width, height)
    expect_panels_to_fit(seen)
    tools = seen.tab.bounding_box(css(".tools"))
    buttons = seen.tab.bounding_boxes(css(".tools button"))
    expect buttons.size == 6 and buttons.all(button => is_inside(button, tools))
    if width != 480 { expect tools.height < 60.0 }
  }
}

// The card is fullest after a parting, when it has a result, a clock and a sentence of two lines.
test "the four tools and a guided mother's card fit any window, with or without a result" {
  set_time_limit(12m)
  var seen = Viewer(has_touch: each(false, true))
  id = seen.begin_guiding()
  seen.reunite()
  seen.tab.click("Bull")
  seen.twin.send_bull(seen.tap(seen.her().body.at))
  seen.tab.click("Guide")
  seen.play_until(colony => colony.mothers.find(id)?.errand != :nursing)
  seen.tab.click("Pause")
  expect seen.tab.is_visible(css(".result")) and seen.tab.is_visible("75 s left")
  expect_to_fit_every_window(edit seen)

  seen.tab.click("Another")
  expect seen.tab.count(css(".result")) == 0 and seen.tab.is_visible("75 s left")
  expect_to_fit_every_window(edit seen)
}

test "once the view has settled, a guided mother and every ring are clear of the panels" {
  set_time_limit(12m)
  (width, height, least_radius) = each((1280, 800, 28), (320, 568, 14), (568, 260, 8))
  var seen = Viewer(width, height, has_touch: width < 1000)
  id = seen.begin_guiding()
  seen.play(50)
  expect_panels_to_fit(seen)

  nose = seen.her().nose()
  expect seen.her().search.leads.size > 1
  expect_earshot_in_sight(seen)
  expect seen.pixel_of(nose + 0.5).x - seen.pixel_of(nose).x > F32(least_radius)

  // That goes by the twin's camera. The page's agrees if taps on the edges of a cross find it, and
  // it stays where it is while the hint says so.
  stranger = seen.her().search.leads.filter(pup => pup != id)[0]
  seen.send_to(stranger)
  seen.play(40)
  for k in 0..4 {
    seen.steer(seen.twin.pups.all[stranger].body.at + direction(F32(k) * 1.57) * 0.5)
    seen.play(15)
    expect seen.tab.texts(css(".hint")) == ["She has ruled that one out."]
  }
}

fn expect_both_arrows_to_fit(seen: Viewer) {
  [gold, hers] = seen.tab.bounding_boxes(css(".arrow")) else panic("there aren't two arrows")
  expect not gold.overlaps(hers) and not seen.tab.overflows_horizontally(css(".arrow"))
  boxes = panels(seen.tab)
  for box in [gold, hers] {
    expect is_inside(box, window_box(seen)) and min(box.width, box.height) >= 44.0
    expect not boxes.any(panel => panel.overlaps(box))
  }
}

// Whether the line from the window's middle to a place passes behind a panel.
fn is_beyond(seen: Viewer, place: Vec2, panel: BoundingBox) -> Bool {
  List
    .filled_by(100, k => seen.pixel_of(seen.lens.center.mix(place, F32(k) / 100)).to_f64())
    .any(at => panel.overlaps(BoundingBox { x: at.x, y: at.y, width: 1.0, height: 1.0 }))
}

test "on a phone, both arrows can be read and tapped, beyond the card or beyond the tools" {
  set_time_limit(12m)
  (width, height, across, past_card, past_tools) = each(
    (320, 568, 8, vec2(F32(0), -12), vec2(F32(0), 12)),
    (568, 260, 14, vec2(F32(12), -2), vec2(F32(-5), 8)),
    (480, 260, 14, vec2(F32(12), -2), vec2(F32(-5), 8)),
  )
  var seen = Viewer(width, height, has_touch: true)
  id = seen.follow_newcomer()
  seen.play(140)
  seen.tab.click("Pause")
  expect seen.twin.mothers.find(id) is some(one) and one.is_searching()
  (mother_at, pup_at) = following.places(seen.twin, id)
  for k, (panel, offset) in [("aside", past_card), (".tools", past_tools)] {
    seen.drag_until(mother_at, vec2(3, 3))
    seen.zoom_until(F32(across))
    seen.drag_until(mother_at.mix(pup_at, 0.5), offset)
    box = seen.tab.bounding_box(css(panel))
    expect is_beyond(seen, mother_at, box) and is_beyond(seen, pup_at, box)
    expect_both_arrows_to_fit(seen)

    seen.come_back_by_arrow(seen.arrows()[k], by_finger: true)
    seen.settle_while_paused()
    expect seen.arrows().is_empty()
  }
}
