// How the page's view frames the family on the card. camera.tests tries every place and window.
import shading { Vec2, direction, vec2 }
import test_tabs { BoundingBox, css, wait }
import ./colony/beach
import ./helpers/boxes { expect_panels_to_fit, is_inside, panels, short_windows, window_box }
import ./helpers/reading { beats_on_card, is_card_color, name_on_card }
import ./helpers/viewer { Viewer }
import ./story

with test_tabs

// This takes in 80 cm on each side of a place, which is a mother from nose to tail.
fn is_in_sight(seen: Viewer, place: Vec2) -> Bool {
  (from, to) = (seen.pixel_of(place - 0.8).to_f64(), seen.pixel_of(place + 0.8).to_f64())
  seal = BoundingBox { x: from.x, y: from.y, width: to.x - from.x, height: to.y - from.y }
  is_inside(seal, window_box(seen)) and not panels(seen.tab).any(panel => panel.overlaps(seal))
}

// The 80 cm around each of these places take in her earshot, and any ring on its edge.
fn expect_earshot_in_sight(seen: Viewer) {
  expect is_in_sight(seen, seen.her().body.at)
  for k in 0..8 {
    expect is_in_sight(seen, seen.her().nose() + direction(F32(k) * 0.785) * 3.3)
  }

  for pup in seen.her().search.leads { expect is_in_sight(seen, seen.twin.pups.all[pup].body.at) }
}

fn expect_family_in_sight(seen: Viewer) {
  id = seen.followed else panic("nobody is followed")
  (mother_at, pup_at) = following.places(seen.twin, id)
  expect is_in_sight(seen, mother_at) and is_in_sight(seen, pup_at)

  // That goes by the twin's camera. The page's agrees if a tap on her there picks her again.
  seen.tab.click("Stop following")
  _ = seen.tap(mother_at)
  expect name_on_card(seen) == story.name(id)
}

test "on a sideways phone, a nursing pair are in sight, and the card covers a third at most" {
  set_time_limit(6m)
  (width, height) = each((568, 260), (667, 320), (844, 340))
  var seen = Viewer(width, height, has_touch: true)
  nursing = seen.twin.mothers.ashore.filter(one => one.errand == :nursing)
  _ = seen.follow_seal_at(nursing.filter(one => one.body.is_within(9, vec2(36, 25)))[0].body.at)
  seen.play_and_draw(80)
  expect seen.tab.is_visible("It's hers! Her pup drinks.")
  expect_family_in_sight(seen)
  expect_panels_to_fit(seen)
}

test "on a sideways phone, a searching mother, her pup and their meeting place are in sight" {
  set_time_limit(6m)
  var seen = Viewer(667, 320)
  id = seen.follow_newcomer()
  seen.play_and_draw(200)
  expect seen.twin.mothers.find(id) is some(one)
    and one.is_searching()
    and is_in_sight(seen, one.meeting_place)
  expect_family_in_sight(seen)
}

// One tab is resized again and again, since a page takes seconds to open. A touch screen has larger
// buttons.
test "in any short window, the family is in sight" {
  set_time_limit(24m)
  var seen = Viewer(has_touch: each(false, true))
  _ = seen.follow_newcomer()
  seen.play(200)
  seen.tab.click("Pause")
  for (width, height) in short_windows() {
    seen.resize(width, height)
    seen.settle_while_paused()
    expect_family_in_sight(seen)
  }
}

test "once the view has settled, a guided mother and every ring are clear of the panels" {
  set_time_limit(12m)
  (width, height, least_radius) = each((1280, 800, 28), (320, 568, 14), (568, 260, 8))
  var seen = Viewer(width, height, has_touch: width < 1000)
  id = seen.begin_guiding()
  seen.play(50)
  expect_panels_to_fit(seen)

  nose = seen.her().nose()
  expect seen.her().search.leads.size > 1
  expect_earshot_in_sight(seen)
  expect seen.pixel_of(nose + 0.5).x - seen.pixel_of(nose).x > F32(least_radius)

  // That goes by the twin's camera. The page's agrees if taps on the edges of a cross find it, and
  // it stays where it is while the hint says so.
  stranger = seen.her().search.leads.filter(pup => pup != id)[0]
  seen.send_to(stranger)
  seen.play(40)
  for k in 0..4 {
    seen.steer(seen.twin.pups.all[stranger].body.at + direction(F32(k) * 1.57) * 0.5)
    seen.play(15)
    expect seen.tab.texts(css(".hint")) == ["She has ruled that one out."]
  }
}

// A tap with Follow picks the same mother again only if the page's view is where the twin's is.
fn expect_to_be_under_the_twins_view(edit seen: Viewer, id: Family) {
  _ = seen.follow_seal_at(following.places(seen.twin, id).0)
  expect name_on_card(seen) == story.name(id)
}

test "after a drag, C brings the view back, even while paused, and with no card it does nothing" {
  set_time_limit(6m)
  var seen = Viewer()
  id = seen.follow_newcomer()
  seen.play(100)
  seen.tab.click("Pause")
  at = following.places(seen.twin, id).0
  seen.drag_until(at, vec2(-8, 2))
  seen.come_back_by_key()
  seen.settle_while_paused()
  expect_to_be_under_the_twins_view(edit seen, id)

  seen.drag_until(at, vec2(-5, 2))
  seen.close_card()
  seen.come_back_by_key()
  seen.settle_while_paused()
  expect seen.tab.count(css("aside")) == 0
  _ = seen.tap(at)
  expect name_on_card(seen) == story.name(id)
}

test "after a zoom the view keeps up with the mother alone, until C frames both again" {
  set_time_limit(12m)
  var seen = Viewer()
  id = seen.follow_newcomer()
  seen.play(20)
  for _ in 0..12 { seen.press_view_key("+") }
  across = seen.lens.view().size.x
  seen.play_and_draw(100)
  (mother_at, pup_at) = following.places(seen.twin, id)
  expect name_on_card(seen) == "Sollika" and seen.sees(mother_at)
  expect (seen.lens.view().size.x - across).abs() < 0.001
  expect seen.arrows() == ["Her pup, {(pup_at - seen.lens.center).length().round()} m away"]

  // The ring that marks her is where the twin's view has it, all the way around.
  for k in 0..4 {
    expect is_card_color(seen, seen.color_at(mother_at + direction(F32(k) * 1.57) * 1.1))
  }

  seen.come_back_by_key()
  seen.play(80)
  expect seen.arrows().is_empty()
}

// Chooses Guide after some tenths of a second, and pauses eight seconds after her first call.
fn guiding(name: Str, width: Int, height: Int, tenths: Int) -> Viewer {
  var seen = Viewer(width, height)
  seen.play_in_few_frames(tenths)
  _ = seen.begin_guiding()
  expect name_on_card(seen) == name
  seen.play(63)
  seen.tab.click("Pause")
  seen.draw_while_paused()
  seen
}

// Her pup's ring is where the twin's view has it, with a bright dash for each one on her card.
fn expect_ring_in_picture(seen: Viewer) {
  at = seen.twin.pups.all[seen.her().id()].body.at
  radius = (24 * seen.lens.view().size.x / seen.lens.window.x).clamp(0.28, 0.5)
  others = seen.her().search.leads
    .filter(pup => pup != seen.her().id())
    .map(pup => seen.twin.pups.all[pup].body.at)
  dashes = beats_on_card(seen)
    .filter(beat => beat.1)
    .map(beat => at + direction(beat.0) * radius)
    .filter(dash => others.all(other => (dash - other).length() > radius * 1.3))
  expect dashes.size >= 2 and dashes.all(dash => seen.color_at(dash).g > 140)
}

test "at the beach's right end, Livuna's rings are in sight, and a tap on one finds her pup" {
  set_time_limit(12m)
  (width, height, tenths) = each((1280, 800, 390), (568, 260, 388))
  var seen = guiding("Livuna", width, height, tenths)
  expect seen.her().search.leads.size == 2
  expect_earshot_in_sight(seen)
  expect_ring_in_picture(seen)

  (sand, sea) = (seen.color_at(vec2(75, 31)), seen.color_at(vec2(75, 38)))
  expect sand.r > 70 and sand.b > sand.r and sea.b > sea.r + 40

  seen.tab.click("Play")
  seen.send_to(seen.her().id())
  expect seen.tab.has_text(css(".result"), "after no strangers.")
}

test "from a view that's past the beach's end, a drag moves just as far, and C brings it back" {
  set_time_limit(24m)
  (name, width, height, tenths) = each(("Tivette", 1366, 625, 447), ("Tithea", 568, 260, 1824))
  var seen = guiding(name, width, height, tenths)
  expect_earshot_in_sight(seen)
  expect_ring_in_picture(seen)

  nose = seen.her().nose()
  before = seen.pixel_of(nose)
  seen.drag_until(nose, seen.lens.place_under(before + vec2(40, 0)) - seen.lens.center)
  seen.draw_while_paused()
  expect (seen.pixel_of(nose) - before - vec2(40, 0)).length() < 0.01
  expect_ring_in_picture(seen)

  seen.come_back_by_key()
  seen.settle_while_paused()
  seen.draw_while_paused()
  expect (seen.pixel_of(nose) - before).length() < 1
  expect_ring_in_picture(seen)
}

test "closing the card leaves the view past the beach's end, and a drag only takes it back" {
  set_time_limit(24m)
  var seen = Viewer(1280, 800)
  seen.play_in_few_frames(390)
  seen.tab.click("Guide")
  expect story.name(seen.guide_next()) == "Livuna" and name_on_card(seen) == "Livuna"
  seen.play(160)
  seen.tab.click("Pause")
  seen.settle_while_paused()
  seen.draw_while_paused()
  expect seen.lens.place_under(seen.lens.window).x > beach.size.x + 2

  // Her marks go with the card, so these keep away from them.
  places = seen.sample_places().filter(at => (at - seen.her().nose()).length() > 4.5)
  (colors, first_pixel) = (places.map(at => seen.color_at(at)), seen.pixel_of(places[0]))
  expect Set.of(colors).size > 12
  seen.close_card()
  seen.settle_while_paused()
  for (drag, moved) in [(0, 0), (-100, 0), (100, 100), (-100, 100)] {
    if drag != 0 { seen.drag(vec2(400, 400), vec2(400 + F32(drag), 400)) }
    seen.draw_while_paused()
    expect (seen.pixel_of(places[0]) - first_pixel - vec2(F32(moved), 0)).length() < 0.01

    // The light is dimmer toward the window's edges, so a place that has moved changes a little.
    for k, at in places {
      expect (seen.color_at(at).g - colors[k].g).abs() <= (if moved == 0 { 0 } else { 8 })
    }
  }
}

test "on an upright phone, a pair by the grass are between the card and the hint" {
  set_time_limit(12m)
  var seen = Viewer(320, 568)
  seen.play_in_few_frames(366)
  seen.tab.click("Pause")
  [liny] = seen.twin.mothers.ashore.filter(one => story.name(one.id()) == "Liny") else {
    panic("she isn't ashore")
  }

  expect liny.body.is_within(0.2, vec2(33, 5.1))
  seen.drag_until(liny.body.at, vec2(0, 0))
  expect seen.follow_seal_at(liny.body.at) == liny.id()
  seen.settle_while_paused()
  (mother_at, pup_at) = following.places(seen.twin, liny.id())
  expect seen.tab.is_visible("It's hers! Her pup drinks.")
  expect is_in_sight(seen, mother_at) and is_in_sight(seen, pup_at)

  seen.drag_until(pup_at, vec2(0, -20))
  seen.come_back_by_arrow("Her pup, 20 m away")
  seen.settle_while_paused()
  expect_family_in_sight(seen)
}

// The two smallest windows, a phone, a laptop, the smallest that's laid out as a desktop, and two
// that are far from the beach's own shape.
const odd_windows: List<(Int, Int)> = [
  (320, 480), (480, 260), (320, 568), (1366, 625), (769, 513), (2400, 260), (320, 1800),
]

test "in any window, a pup in any corner of the beach is in sight once it's followed" {
  set_time_limit(48m)
  var seen = Viewer(has_touch: true)
  seen.tab.click("Pause")
  for k, (width, height) in odd_windows + odd_windows.reversed()[..5] {
    corner = beach.size * vec2(F32(k % 2), F32(k / 2 % 2))
    at = seen.twin.pups.all.min_by(one => (one.body.at - corner).length())?.body.at else corner
    seen.resize(960, 600)
    seen.drag_until(at, vec2(0, 0))
    _ = seen.follow_seal_at(at)
    seen.resize(width, height)
    seen.settle_while_paused()
    expect_family_in_sight(seen)
    seen.close_card()
  }
}

test "in any window, a guided mother at the beach's end has her whole earshot in sight" {
  set_time_limit(24m)
  var seen = Viewer(has_touch: true)
  seen.play_in_few_frames(390)
  id = seen.begin_guiding()
  stranger = seen.her().search.leads.filter(pup => pup != id)[0]
  seen.send_to(stranger)
  seen.tab.click("Pause")
  for (width, height) in odd_windows {
    seen.resize(width, height)
    seen.settle_while_paused()
    expect_earshot_in_sight(seen)

    // That goes by the twin's camera. The page's agrees if a tap on a cross finds it.
    seen.steer(seen.twin.pups.all[stranger].body.at)
    expect seen.tab.texts(css(".hint")) == ["She has ruled that one out."]
    wait(3s)
  }
}
