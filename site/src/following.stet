// Choosing one family to follow.
import shading { Vec2 }
import ./colony/seeking
import ./colony/world { World }
import ./paint/figures
import ./rules/family { Family }

// The meters that the view takes in around a guided mother's nose: her earshot, and a ring at its
// edge.
pub const guiding_radius: F32 = seeking.earshot + 0.8

// A tap that isn't on a mother means a seal whose middle is within this many meters.
const tap_reach: F32 = 0.9

// A mother is drawn over the pups, and over the mothers who landed before her. This looks at every
// pup, since their grid may be a few steps out of date.
pub fn family_at(colony: World, place: Vec2) -> Family? {
  (ashore, time) = (colony.mothers.ashore, F32(colony.time))
  for one in reverse ashore {
    figure = figures.of_mother(one, colony.milk.loads[one.id()], time)
    if figure.has_trunk_at(place) { return one.id() }
  }

  var seals = ashore.map(one => (one.id(), (one.body.at - place).length()))
  for id, one in colony.pups.all { seals.push((Family(id), (one.body.at - place).length())) }
  seals.filter(seal => seal.1 < tap_reach).min_by(seal => seal.1).map(seal => seal.0)
}

// The mothers who are on their way to their meeting places, with those nearest to a place first.
pub fn newcomers(colony: World, place: Vec2) -> List<Family> {
  coming = colony.mothers.ashore.filter(one => one.errand == :returning)
  coming
    .sorted_by(one => (one.meeting_place - place).length() + (one.body.at - place).length())
    .map(one => one.id())
}

// Where the mother and the pup are. Once she's leaving, the pup's place stands for both.
pub fn places(colony: World, id: Family) -> (Vec2, Vec2) {
  pup_at = colony.pups.all[id].body.at
  if colony.mothers.find(id) is some(one) and one.errand != :leaving {
    (one.body.at, pup_at)
  } else {
    (pup_at, pup_at)
  }
}
