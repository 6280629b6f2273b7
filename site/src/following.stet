// Choosing one family to follow.
import shading { Vec2 }
import ./colony/mother { Mother }
import ./colony/seeking
import ./colony/world { World }
import ./rules/family { Family }

// The meters that the view takes in around a guided mother's nose: her earshot, and a ring at its
// edge.
pub const guiding_radius: F32 = seeking.earshot + 0.8

// A mother is drawn over the pups, so she's chosen ahead of them.
pub fn family_at(colony: World, place: Vec2) -> Family? {
  touched = colony.mothers.ashore.filter(one => one.body.is_within(0.9, place))
  if nearest_first(touched, one => (one.body.at - place).length()).first() is some(id) { return id }

  colony.pups.near(place, 0.9).min_by(id => (colony.pups.all[id].body.at - place).length())
}

// The mothers who are on their way to their meeting places, with those nearest to a place first.
pub fn newcomers(colony: World, place: Vec2) -> List<Family> {
  coming = colony.mothers.ashore.filter(one => one.errand == :returning)
  nearest_first(
    coming,
    one => (one.meeting_place - place).length() + (one.body.at - place).length(),
  )
}

fn nearest_first(among: [Mother], distance: fn(Mother) -> F32) -> List<Family> {
  among.map(one => (one.id(), distance(one))).sorted_by(pair => pair.1).map(pair => pair.0)
}

// Where the mother and the pup are. Once she's leaving, the pup's place stands for both.
pub fn places(colony: World, id: Family) -> (Vec2, Vec2) {
  pup_at = colony.pups.all[id].body.at
  if colony.mothers.find(id) is some(one) and one.errand != :leaving {
    (one.body.at, pup_at)
  } else {
    (pup_at, pup_at)
  }
}
