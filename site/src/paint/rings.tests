import random
import shading { direction }
import test_tabs
import ../helpers/reading { beats_on_card, is_card_color }
import ../story { Story }
import ../helpers/viewer { Viewer }

with test_tabs

// It lies in a huddle. Where two rings cross, neither can be read, but each has its rhythm twice.
test "her own pup wears just the color, dots and dashes of her card, the same way up" {
  set_time_limit(12m)
  var seen = Viewer()
  id = seen.begin_guiding()
  while not seen.her().search.leads.has(id) { seen.send_to(id) }
  seen.play(20)
  seen.zoom_in_on(seen.twin.pups.all[id].body.at)
  seen.play_and_draw(1)

  at = seen.twin.pups.all[id].body.at
  radius: F32 = 0.28
  others =
    seen.her().search.leads.filter(pup => pup != id).map(pup => seen.twin.pups.all[pup].body.at)
  expect others.any(other => (other - at).length() < 1)
  var read_beats = Set<Int>()
  for k, (angle, is_dash) in beats_on_card(seen) {
    middle = at + direction(angle) * radius
    if others.any(other => ((middle - other).length() - radius).abs() < 0.06) { continue }
    expect is_card_color(seen, seen.color_at(middle))
    for side in [F32(-0.11), 0.11] {
      end = seen.color_at(at + direction(angle + side) * radius)
      expect if is_dash { is_card_color(seen, end) } else { end.g < 70 }
    }

    read_beats.add(k % 8)
  }

  expect read_beats.size == 8
}

// She's sent to rings and to sand at random, and now and then she's handed back as she calls.
test "whenever a guided mother calls, her card counts the rings, and an unguided one's doesn't" {
  set_time_limit(3m)
  var colony = World.under_way(tenths: 50), rng = random.new(1), counts = Set<Int>()
  for _ in 0..3000 {
    if colony.mothers.guided() is none { colony.guide_next() }
    colony.step(0.1)
    one = copy (colony.mothers.guided_ashore() else continue)
    rings = worn(colony, 0.02)
    if one.errand == :calling {
      pups = if rings.size > 1 { "{rings.size} pups" } else { ["nobody", "one pup"][rings.size] }
      expect Story.of(colony, one.id()).doing == "She calls, and has {pups} to check."
      counts.add(min(rings.size, 2))
      if rng.chance(0.01) {
        colony.hand_back()
        expect Story.of(colony, one.id()).doing.contains(" new ")
      }
    } else if one.errand == :waiting {
      sand = one.nose() + direction(F32(rng.below(7))) * F32(rng.below(6))
      _ = colony.steer(rings.get(rng.below(6))?.at else sand)
    }
  }

  expect counts.size == 3
}
