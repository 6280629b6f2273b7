import random
import shading { vec2 }
import test_tabs
import ./colony/body { any_direction, between }
import ./colony/mother { Mother }
import ./story
import ./helpers/reading { name_on_card }
import ./helpers/viewer { Viewer }

test "a tap picks the mother or the pup under it, and nobody in the grass" {
  colony = World.under_way()
  parent = colony.mothers.ashore[0]
  expect family_at(colony, parent.body.at) == parent.id()
  expect family_at(colony, colony.pups.all[400].body.at) == 400
  expect family_at(colony, vec2(36, 0.5)) is none
}

test "another newcomer is a different one, and an empty sea has none" {
  (colony, place) = (World.under_way(), vec2(36, 25))
  [first, second, ..] = newcomers(colony, place) else panic("too few are coming")
  expect first != second and colony.mothers.find(second)?.errand == :returning
  expect newcomers(World(1), place).is_empty()
}

test "nearer newcomers come first" {
  colony = World.under_way()
  from_the_left = newcomers(colony, vec2(0, 25)).map(id => places(colony, id).0.x)
  from_the_right = newcomers(colony, vec2(72, 25)).map(id => places(colony, id).0.x)
  expect from_the_left[0] < 24 and from_the_left[from_the_left.size - 1] > 48
  expect from_the_right[0] > 48 and from_the_right[from_the_right.size - 1] < 24
}

fn card_after_tap(edit seen: Viewer, place: Vec2) -> Text {
  _ = seen.follow_seal_at(place)
  name_on_card(seen)
}

test "a tap on a pup beside a passer-by picks the pup, and one on her picks her" with test_tabs {
  set_time_limit(6m)
  var seen = Viewer()
  seen.tab.click("Pause")
  pup_at = vec2(F32(45.7), 17.7)
  expect card_after_tap(edit seen, pup_at) == "Lithuna"
  seen.settle_while_paused()
  seen.draw_while_paused()
  ring = seen.color_at(pup_at + vec2(0.55, 0.02))
  expect ring.r > 200 and ring.b < 140

  feren = seen.twin.mothers.ashore.filter(one => story.name(one.id()) == "Feren")[0]
  expect card_after_tap(edit seen, vec2(45.1, 18.3)) == "Feren"
  expect card_after_tap(edit seen, feren.body.ahead(0.6)) == "Feren"

  seen.drag_until(pup_at, vec2(0, 0))
  seen.tab.press("m")
  expect name_on_card(seen) == "Lithuna"
}

// These two bound a mother's shape from inside and from outside, without going by how she's drawn.
// She's 1.55 meters long, and her head swings to the side that she bends to.
fn is_surely_on(one: Mother, place: Vec2) -> Bool {
  head = one.body.ahead(0.59) + one.body.facing.perpendicular() * (one.body.bend * 0.17)
  [one.body.ahead(-0.1), one.body.at, one.body.ahead(0.1)].any(at => (at - place).length() < 0.15)
    or (head - place).length() < 0.03
}

fn may_be_on(one: Mother, place: Vec2) -> Bool {
  offset = place - one.body.at
  (along, aside) = (offset.dot(one.body.facing), one.body.facing.cross(offset))
  -0.7 < along < 0.9 and (aside - one.body.bend * 0.48 * along * along).abs() < 0.33
}

// The surf moves the pups faster than their grid is kept up.
test "a tap on a mother picks her, and any other picks the nearest middle within 90 cm" {
  set_time_limit(3m)
  var colony = World.under_way(), rng = random.new(1)
  var on_mother_over_pup = 0, beside_mother = 0, missed = 0
  for round in 0..12 {
    _ = colony.send_surf(vec2(F32(round) * 6, 15))
    for _ in 0..7 { colony.step(0.1) }
    ashore = colony.mothers.ashore
    middles = ashore.map(one => (one.id(), one.body.at))
      + List.filled_by(colony.pups.all.size, id => (Family(id), colony.pups.all[id].body.at))
    for parent in ashore {
      for k in 0..20 {
        place = if k == 0 {
          parent.body.ahead(0.59)
        } else {
          parent.body.at + any_direction(edit rng) * between(edit rng, 0, 1.6)
        }

        picked = family_at(colony, place)
        (nearest, at) = middles.min_by(seal => (seal.1 - place).length()) else panic("it's bare")
        is_near = (at - place).length() < 0.9
        is_under = ashore.any(one => one.id() == picked and may_be_on(one, place))
        if ashore.any(one => is_surely_on(one, place)) {
          expect is_under
          if nearest != picked { on_mother_over_pup += 1 }
        } else if not is_under {
          expect picked == (if is_near { some(nearest) } else { none })
          if not is_near { missed += 1 }
          if picked != parent.id() and parent.body.is_within(0.9, place) { beside_mother += 1 }
        }
      }
    }
  }

  expect on_mother_over_pup > 20 and beside_mother > 500 and missed > 500
}
