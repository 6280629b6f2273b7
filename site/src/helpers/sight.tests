// Whether seals can be seen past the panels.
import shading { Vec2, direction }
import test_tabs { BoundingBox }
import ../following
import ../story
import ./boxes { is_inside, panels, window_box }
import ./reading { name_on_card }
import ./viewer { Viewer }

// This takes in 80 cm on each side of a place, which is a mother from nose to tail.
pub fn is_in_sight(seen: Viewer, place: Vec2) -> Bool {
  (from, to) = (seen.pixel_of(place - 0.8).to_f64(), seen.pixel_of(place + 0.8).to_f64())
  seal = BoundingBox { x: from.x, y: from.y, width: to.x - from.x, height: to.y - from.y }
  is_inside(seal, window_box(seen)) and not panels(seen.tab).any(panel => panel.overlaps(seal))
}

// The 80 cm around each of these places take in her earshot, and any ring on its edge.
pub fn expect_earshot_in_sight(seen: Viewer) {
  expect is_in_sight(seen, seen.her().body.at)
  for k in 0..8 {
    expect is_in_sight(seen, seen.her().nose() + direction(F32(k) * 0.785) * 3.3)
  }

  for pup in seen.her().search.leads { expect is_in_sight(seen, seen.twin.pups.all[pup].body.at) }
}

pub fn expect_family_in_sight(seen: Viewer) {
  id = seen.followed else panic("nobody is followed")
  (mother_at, pup_at) = following.places(seen.twin, id)
  expect is_in_sight(seen, mother_at) and is_in_sight(seen, pup_at)

  // That goes by the twin's camera. The page's agrees if a tap on her there picks her again.
  seen.tab.click("Stop following")
  _ = seen.tap(mother_at)
  expect name_on_card(seen) == story.name(id)
}
