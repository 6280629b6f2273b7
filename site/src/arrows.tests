import shading { direction }
import extra/gestures { Motion }
import ./colony/mother { Errand }
import ./helpers/boxes { is_apart }
import ./helpers/stage { Stage, home, seeker }

// The title, the card, the hint and the tools, as the page has them at 1280 by 800.
const desktop: List<Box> = [
  Box { left: 16, top: 16, right: 355, bottom: 86 },
  Box { left: 928, top: 16, right: 1264, bottom: 188 },
  Box { left: 370, top: 708, right: 910, bottom: 733 },
  Box { left: 444, top: 740, right: 836, bottom: 784 },
]

// A view that's 20 meters across and 12.5 high, in which a place is `offset` from the middle.
fn lens_with(place: Vec2, offset: Vec2) -> Camera {
  var lens = Camera()
  lens.resize(vec2(1280, 800))
  lens.move(Motion { x: 640.0, y: 400.0, scale: F64(lens.view().size.x / 20) })
  way = ((lens.center + offset - place) * 64).to_f64()
  lens.move(Motion { x: 640.0, y: 400.0, dx: way.x, dy: way.y })
  lens
}

fn shown(stage: Stage, lens: Camera) -> List<Arrow> {
  of_family(stage.colony, seeker, lens, desktop)
}

// Who has an arrow, when the view is far from both.
fn pointed_out(stage: Stage) -> List<Seal> {
  shown(stage, lens_with(vec2(61, 8), vec2(0, 0))).map(arrow => arrow.seal)
}

fn degrees(arrow: Arrow) -> Int { rounded(arrow.radians * 57.2958) }

// She's searching, and her pup is 9.4 meters to her right.
fn apart() -> Stage {
  var stage = Stage(1)
  stage.run_to(:calling)
  stage.put(seeker, stage.her().body.at + vec2(9.4, 0))
  stage
}

test "with both in the window there's no arrow, and a pup 14.4 m to the right has one there" {
  stage = apart()
  expect shown(stage, lens_with(stage.her().body.at, vec2(-5, 0))).is_empty()
  [gold] = shown(stage, lens_with(stage.her().body.at, vec2(5, 0))) else panic("there isn't one")
  expect (gold.seal, gold.meters, degrees(gold)) == (Seal.pup, 14, 0)
  expect gold.middle == Pixel { x: 1252, y: 400 }
}

test "with both above the window, hers moves clear of the title, and still points to her" {
  stage = apart()
  [gold, hers] = shown(stage, lens_with(stage.her().body.at, vec2(-12, -9))) else {
    panic("there aren't two")
  }

  expect (gold.seal, gold.meters, gold.middle) == (Seal.pup, 9, Pixel { x: 524, y: 28 })
  expect (hers.seal, hers.meters, hers.middle) == (Seal.mother, 15, Pixel { x: 28, y: 114 })

  // She's 156 pixels to the left of her arrow, and 290 above it.
  expect degrees(hers) == -118 and degrees(gold) == -104
}

fn meters_to_her(stage: Stage, offset: Vec2) -> Int? {
  shown(stage, lens_with(stage.her().body.at, offset))
    .first_where(one => one.seal == :mother)?.meters
}

test "the middle of her body counts, at each edge, and her distance is to the nearest meter" {
  stage = apart()
  for offset in [vec2(F32(10), 0), vec2(-10, 0), vec2(0, 6.25), vec2(0, -6.25)] {
    expect meters_to_her(stage, offset * 0.998) is none
    expect meters_to_her(stage, offset * 1.002) == (if offset.y == 0 { 10 } else { 6 })
  }

  expect meters_to_her(stage, vec2(14.49, 0)) == 14 and meters_to_her(stage, vec2(14.51, 0)) == 15
}

test "she has an arrow until she lies with her pup, and again until she's far out at sea" {
  set_time_limit(3m)
  var stage = Stage(1)
  expect pointed_out(stage) == [:pup, :mother]
  for errand in [Errand.nursing, :napping] {
    stage.run_to(errand)
    expect pointed_out(stage) == [:pup]
  }

  stage.run_to(:leaving)
  stage.run_until(now => now.her().body.at.y > home.y + 12)
  expect pointed_out(stage) == [:pup, :mother]
  by_the_pup = lens_with(stage.colony.pups.all[seeker].body.at, vec2(0, 0))
  expect shown(stage, by_the_pup).map(arrow => arrow.seal) == [:mother]

  stage.run_until(now => now.card().doing == "She's far out at sea, fishing.")
  expect pointed_out(stage) == [:pup]
}

test "a guided mother's pup has an arrow only once she has smelled it, and none after a parting" {
  set_time_limit(3m)
  var stage = Stage(1, is_guided: true)
  stage.run_to(:waiting)
  expect pointed_out(stage) == [:mother]
  stage.sniff(seeker)
  expect pointed_out(stage) == [:pup]

  stage.run_until(now => now.card().load == 800)
  stage.part_them(stage.her().meeting_place + vec2(2.2, 0))
  expect pointed_out(stage) == [:mother]
  stage.colony.hand_back()
  expect pointed_out(stage) == [:pup, :mother]
}

test "a guided mother who's still at sea has no arrows at all" {
  var colony = World(1)
  id = colony.mothers.at_sea[0]
  lens = lens_with(vec2(if colony.pups.all[id].body.at.x < 36 { 61 } else { 11 }, 20), vec2(0, 0))
  expect of_family(colony, id, lens, desktop).size == 1
  colony.guide_next()
  expect of_family(colony, id, lens, desktop).is_empty()
}

test "where her unsmelled pup lies doesn't move a guided mother's arrow aside" {
  var stage = Stage(0, is_guided: true)
  stage.run_to(:waiting)
  lens = lens_with(stage.her().body.at, vec2(14, 0))
  alone = shown(stage, lens)
  for offset in [vec2(F32(0), 0), vec2(6, 0), vec2(-14, 0), vec2(-30, 0)] {
    stage.put(seeker, stage.her().body.at + offset)
    expect shown(stage, lens) == alone
  }
}

test "in every direction, two arrows are in the window, clear, and aimed at their seals" {
  var stage = apart()
  at = copy stage.her().body.at
  stage.put(seeker, at)
  for k in 0..360 {
    lens = lens_with(at, direction(F32(k) / 57.2958) * 12.5)
    [gold, hers] = shown(stage, lens) else panic("there aren't two")
    for (arrow, other) in [(gold, hers), (hers, gold)] {
      (x, y) = (arrow.middle.x, arrow.middle.y)
      expect min(min(x, 1280 - x), min(y, 800 - y)) == 28
      expect (desktop + [edge.box_around(other.middle)]).all(box => is_apart(arrow.middle, box))
      way = at - lens.place_under(vec2(F32(x), F32(y)))
      expect (direction(arrow.radians) * way.length() - way).length() < 0.01
    }
  }
}

test "where the panels leave no room, the arrows are over them, but not over each other" {
  stage = apart()
  all = Box { left: 0, top: 0, right: 1280, bottom: 800 }
  arrows = of_family(stage.colony, seeker, lens_with(stage.her().body.at, vec2(11, 0)), [all])
  expect arrows.map(arrow => (arrow.middle.x, (arrow.middle.y - 400).abs()))
    == [(1252, 0), (1252, 52)]
}
