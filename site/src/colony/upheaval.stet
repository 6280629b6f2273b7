// What a disturbance does to the seals in its way.
import shading { random }
import ./mothers { Mothers }
import ./pups { Pups }
import ./surf { Surge }

// Some pups cling to the sand better than others, so neighbors end up apart. A mother is much
// heavier.
pub fn wash(surge: Surge, edit young: Pups, edit parents: Mothers, seconds: F32) {
  for id, edit one in young.all {
    if surge.covers(one.body.at) {
      one.push(surge.flow(one.body.at) * ((0.6 + random(id) * 0.7) * seconds))
      one.body.turn(F32(id % 9 - 4) * seconds)
    }
  }

  for edit one in parents.ashore {
    if surge.covers(one.body.at) { one.push(surge.flow(one.body.at) * (0.3 * seconds)) }
  }
}
