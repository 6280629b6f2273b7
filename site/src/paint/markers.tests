import shading { Camera2d, direction, vec2 }
import test_tabs
import ../colony/beach
import ../helpers/stage { Stage, home, seeker }
import ../rules/family { family_count }
import ../rules/voice { Voice }
import ../story
import ../helpers/colors { luminance }
import ../helpers/reading { name_on_card }
import ../helpers/viewer { Viewer }
import ./sand

fn marks_on(stage: Stage) -> List<Marker> { of_family(stage.colony, seeker, 0) }

fn has_gold_ring(colony: World, id: Family) -> Bool {
  of_family(colony, id, 0)
    .any(mark => mark.color == gold and mark.at == colony.pups.all[id].body.at)
}

fn count(stage: Stage, shape: Shape) -> Int { marks_on(stage).count(mark => mark.shape == shape) }

// The view goes by her nose, and the hint by what a tap returns.
test "until she has smelled her pup, nothing that's shown depends on where it is" {
  set_time_limit(3m)
  var left = Stage(3, is_guided: true), right = Stage(3, is_guided: true)
  left.put(seeker, home - vec2(12, 0))
  right.put(seeker, home + vec2(12, 0))
  [first, second, third, ..] = left.strangers.map(id => left.colony.pups.all[id].body.at) else {
    panic("too few sound like her")
  }

  taps = [first, first, second, home + vec2(2, -1), first, home - vec2(2, 1)]
  for step in 0..44 * 60 {
    if step % 240 == 0 and 3 <= step / 240 < 3 + taps.size {
      tap = taps[step / 240 - 3]
      expect left.colony.steer(tap) == right.colony.steer(tap)
    }

    left.step()
    right.step()
    expect left.card() == right.card() and marks_on(left) == marks_on(right)
    expect left.her() == right.her()
  }

  expect left.card().rejected == 2 and left.her().search.leads == [left.strangers[2]]
  expect count(left, :earshot) == 3 and not has_gold_ring(left.colony, seeker)

  left.colony.hand_back()
  expect has_gold_ring(left.colony, seeker) and count(left, :earshot) == 0
  expect left.card().rejected == 2
  left.run_to(:sniffing(left.strangers[2]))
  expect left.her().body.is_within(1.5, third)
}

test "nothing is marked while a guided mother is still at sea" {
  var colony = World(1)
  id = colony.mothers.at_sea[0]
  expect has_gold_ring(colony, id)
  colony.guide_next()
  expect of_family(colony, id, 0).is_empty()
}

test "a parting brings back the crosses but not the gold ring, which waits until she leaves" {
  set_time_limit(3m)
  var stage = Stage(2, is_guided: true)
  stage.run_to(:waiting)
  for pup in stage.strangers[..2].list() + [seeker] { stage.sniff(pup) }
  stage.run_until(now => now.card().load == 800)
  expect marks_on(stage).map(mark => mark.at) == [stage.her().body.at]

  stage.part_them(stage.her().meeting_place + vec2(2.2, 0))
  expect marks_on(stage).map(mark => mark.shape) == [:circle, :diamond, :cross, :cross]
  stage.run_to(:waiting)
  expect count(stage, :earshot) == 1 and not has_gold_ring(stage.colony, seeker)

  stage.sniff(seeker)
  stage.run_to(:leaving)
  expect has_gold_ring(stage.colony, seeker)
}

// As WCAG has it.
fn contrast(lighter: Rgb, darker: Rgb) -> F32 {
  (luminance(lighter) + 0.05) / (luminance(darker) + 0.05)
}

// A pixel is 1/60 m across on a desktop, and 1/18 m in the smallest window.
test "in every color, an earshot circle is three times as light as its edge, all over the sand" {
  pitch = each(0..10)
  pixel = each(F32(1.0 / 60), F32(1.0 / 18))
  id = List.filled_by(family_count, k => Family(k)).filter(k => Voice.of(k).pitch == pitch)[0]
  shot = Shot { view: Camera2d { top_left: vec2(0, 0), size: beach.size }, pixel, time: 0 }
  for k in 0..500 {
    at = beach.on_sand(vec2(F32(k % 25) * 2.9, F32(k / 25) * 1.8))
    ground = sand.color_at(at, shot)
    circle = Marker {
      shape: :earshot,
      at: at - vec2(3.4, 0),
      radius: 3.4,
      color: rings.color_of(id),
    }

    (line, edge) =
      (circle.color_at(at, shot), circle.color_at(at + vec2(0.028 + pixel / 2, 0), shot))
    expect line.a > 0.99
    expect contrast(line.rgb(), ground * (1 - edge.a) + edge.rgb()) > 3
  }
}

test "Tivora's earshot is drawn in her own blue, with a dark edge" with test_tabs {
  set_time_limit(6m)
  var seen = Viewer()
  seen.play_until(colony => story.name(colony.mothers.at_sea[0]) == "Tivora")
  _ = seen.begin_guiding()
  expect name_on_card(seen) == "Tivora"
  seen.play_and_draw(30)

  // She's at the beach's left end, so this looks at the circle's right half.
  called_at = seen.her().guidance?.calls.first() else panic("she hasn't called")
  for k in -4..=4 {
    way = direction(F32(k) * 0.393)
    (line, edge) = (seen.color_at(called_at + way * 3.4), seen.color_at(called_at + way * 3.46))
    expect line.b > 245 and (line.r - 163).abs() < 10 and edge.b < 140
  }
}
