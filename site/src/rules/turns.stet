// Whose turn it is to be followed. A Turns lasts for as long as the card is open.
import ./family { Family }

// `taken` has the families who have had a turn in this round.
pub type Turns { pub readonly followed: Family? = none, taken: List<Family> = [] }
  claim @followed == @taken.last()

pub fn Turns.new() -> Turns {
  claim result.followed is none and result.taken.is_empty()

  Turns {}
}

pub fn Turns.follow(edit self, id: Family) {
  claim @followed == id and @taken == old @taken + [id]

  @followed = id
  @taken.push(id)
}

// Follows another of the mothers who are `coming`, which has the nearest first.
pub fn Turns.pass_on(edit self, coming: [Family]) {
  spec waiting = coming.filter(id => not old @taken.has(id))
  spec others = coming.filter(id => id != old @followed)
  claim if waiting.size > 0 {
    @followed == waiting[0] and @taken == old @taken + [waiting[0]]
  }

  claim if waiting.is_empty() and others.size > 0 {
    @followed == others[0] and @taken == [others[0]]
  }

  claim if others.is_empty() { identical(self, old self) }

  // It never closes the card, and never leaves it as it was if there's anyone else to show.
  claim if old @followed is not none { @followed is not none }
  claim if any id in coming { id != old @followed } { @followed != old @followed }

  if coming.first_where(id => not @taken.has(id)) is some(next) {
    @follow(next)
  } else if coming.first_where(id => id != @followed) is some(next) {
    self = Turns { followed: next, taken: [next] }
  }
}
