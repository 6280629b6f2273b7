// What follows a reunion: a meal, a nap together, and the walk back to the sea.
import ../rules/family { are_close, family_count }
import ../rules/milk { Milk }
import ./beach
import ./mother { Mother }
import ./pup { Pup }

const milliliters_a_second: F32 = 60
const nap_seconds: F32 = 14

// A pair who are pushed this many meters apart have lost each other.
const parting_distance: F32 = 1.9

pub fn step(edit parent: Mother, edit own: Pup, edit supply: Milk, seconds: F32) {
  spec id = old parent.id()
  spec load = old supply.loads[id]
  claim parent.id() == id
  claim if (old parent).heeds_her_nose() and (old parent).is_with_pup() { parent.heeds_her_nose() }

  // What she loses is what her pup gains, and only with the two of them really side by side.
  claim 0 <= load - supply.loads[id] == supply.bellies[id] - old supply.bellies[id]
  claim supply.loads[id] == load or are_close(beach.spot(parent.body.at), beach.spot(own.body.at))
  claim every other in 0..family_count {
    other == id
      or (supply.loads[other] == (old supply.loads)[other]
        and supply.bellies[other] == (old supply.bellies)[other])
  }

  // She never goes back to sea with milk that her pup has room for, or starts over after a meal.
  claim if (old parent).is_with_pup() and not parent.is_with_pup() {
    parent.errand == (if supply.is_meal_over(id) { :leaving } else { :returning })
  }

  claim parent.errand == :returning or identical(parent.search, old parent.search)
  claim parent.search.rejected == old parent.search.rejected

  // Whatever the pup does, it gets nothing unless she knows it by smell.
  claim supply.loads[id] == load or old parent.search.recognized == id

  if not own.body.is_within(parting_distance, parent.body.at) {
    return part(edit parent, edit own, supply)
  }

  curl_around(edit parent, edit own, seconds)
  if parent.errand == :nursing {
    mouthful = (milliliters_a_second * seconds).round().to_int_clamped(1, milk.full_load)
    _ = supply.nurse(
      parent.search,
      parent.id(),
      beach.spot(parent.body.at),
      beach.spot(own.body.at),
      mouthful,
    )
    if supply.is_meal_over(parent.id()) { parent.begin(:napping) }
  } else if parent.elapsed > nap_seconds {
    part(edit parent, edit own, supply)
  }
}

fn curl_around(edit parent: Mother, edit own: Pup, seconds: F32) {
  side: F32 = if parent.body.facing.cross(own.body.at - parent.body.at) < 0 { -1 } else { 1 }
  parent.body.halt(seconds)

  // She may have come to it from the shallows, where a pup can't go to reach her.
  parent.body.at = parent.body.at.mix(beach.on_sand(parent.body.at), seconds)
  parent.body.bend += (side - parent.body.bend) * seconds
  own.snuggle(
    flank: parent.body.at + parent.body.facing.perpendicular() * (side * 0.5),
    teat: parent.body.at,
  )
}

// If they're parted before the meal is over, she has to find it and smell it again. Otherwise
// she sets off for the sea, which ends any guiding.
fn part(edit parent: Mother, edit own: Pup, supply: Milk) {
  own.watch(parent.body.at, 3)
  if not supply.is_meal_over(parent.id()) { return parent.search_again() }
  parent.guidance = none
  parent.begin(:leaving)
}
