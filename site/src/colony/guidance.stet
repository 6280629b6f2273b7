// What a mother keeps in mind while the viewer guides her.
import shading { Vec2 }
import ../rules/family { Family }
import ../rules/search { Search }
import ./beach
import ./pups { Pups }

// A tap means a pup that's within this many meters of it.
const tap_reach: F32 = 0.6

// What a tap asks of her.
pub type Order = sniff(pup: Family) | call_from(place: Vec2)

// `order` is the last tap, until she's free to act on it. `calls` has the places where she has
// called since her last rest or parting.
pub data Guidance { order: Order? = none, calls: List<Vec2> = [] }

// Only a pup with a ring or a cross can be meant, so no tap can tell her own from any other.
pub fn meaning_of_tap(place: Vec2, known: Search, young: Pups) -> Order {
  claim if result is :sniff(pup) {
    (known.leads.has(pup) or known.rejected.has(pup)) and young.all[pup].body.is_within(0.6, place)
  } else {
    every pup in known.leads + known.rejected { not young.all[pup].body.is_within(0.6, place) }
  }

  nearest = (known.leads + known.rejected)
    .filter(pup => young.all[pup].body.is_within(tap_reach, place))
    .min_by(pup => (young.all[pup].body.at - place).length_squared())
  if nearest is some(pup) { :sniff(pup) } else { :call_from(beach.on_sand(place)) }
}
