// How a game of Guide stands. The page goes by this, and not by the colony's own records.
import ./colony/world { World }
import ./rules/family { Family }

// A game is under way while its mother is guided, at sea or ashore. It's over once she has set off
// for the sea, but it keeps her card and her result until she's handed back.
pub type Game = off | under_way | over

pub fn Game.of(colony: World) -> Game {
  if colony.score.attempt is none {
    :off
  } else if colony.mothers.guided() is none {
    :over
  } else {
    :under_way
  }
}

// For any mother but the game's own, it's off.
pub fn Game.of_mother(colony: World, id: Family) -> Game {
  if colony.score.attempt?.mother == id { Game.of(colony) } else { :off }
}
