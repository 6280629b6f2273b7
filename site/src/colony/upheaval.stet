// What a disturbance does to the seals in its way.
import random { Rng }
import shading { Vec2 }
import ./bull { Bull }
import ./mother { Mother }
import ./mothers { Mothers }
import ./pups { Pups }
import ./surf { Surge }

const bull_room: F32 = 2

// This is nearly always enough for a mother to go around a bull who lies in the open.
const detour_seconds: F32 = 10

// Some pups cling to the sand better than others, so neighbors end up apart. A mother is much
// heavier.
pub fn wash(surges: [Surge], edit young: Pups, edit parents: Mothers, seconds: F32) {
  for id, edit one in young.all {
    flow = strongest_flow(surges, one.body.at) else continue
    one.push(flow * ((0.6 + shading.random(id) * 0.7) * seconds))
    one.body.turn(F32(id % 9 - 4) * seconds)
  }

  for edit one in parents.ashore {
    flow = strongest_flow(surges, one.body.at) else continue
    one.push(flow * (0.3 * seconds))
  }
}

// Waves that overlap are one body of water, which runs no faster than the strongest of them.
fn strongest_flow(surges: [Surge], at: Vec2) -> Vec2? {
  surges
    .filter_map(surge => if surge.covers(at) { some(surge.flow(at)) } else { none })
    .max_by(flow => flow.length_squared())
}

// Everyone gives a bull room, and pups bolt from one that's on the move, even from a mother's side.
pub fn barge(brute: Bull, edit young: Pups, edit parents: Mothers, edit rng: Rng, seconds: F32) {
  if brute.goal is not none {
    for id in young.near(brute.body.ahead(1.2), 2.6) {
      young.all[id].flee_from(brute.body.ahead(0.8), edit rng)
    }
  }

  young.nudge_from(brute.body.at, bull_room, seconds)
  for edit one in parents.ashore {
    if not one.body.is_within(bull_room, brute.body.at) { continue }
    if brute.goal is none {
      go_around(edit one, brute, seconds)
    } else {
      one.push(one.body.overlap(brute.body.at, bull_room) * (5 * seconds))
    }
  }
}

// She finishes her sniff first. If he lies against a boulder, another bull or the end of the beach,
// there may be no way around, so on a walk that she can't give up she squeezes past in the end.
fn go_around(edit one: Mother, sleeper: Bull, seconds: F32) {
  one.held_up += seconds
  is_squeezing_past = one.errand is :returning | :leaving and one.held_up > detour_seconds
  if one.is_sniffing() or is_squeezing_past { return }

  // She may have stopped halfway past him, and isn't to be flung out.
  overlap = one.body.overlap(sleeper.body.at, bull_room)
  one.push(overlap * (5 * seconds / max(overlap.length(), 1)))
}
