// The reunions that are still warm, and a count of all that there have been.
import shading { Vec2 }
import ../rules/family { Family }
import ./mothers { Mothers }

const cooling_seconds: F32 = 8

// `warmth` is 1 for as long as the pair are together, and then falls to 0.
pub data Reunion { id: Family, at: Vec2, age: F32 = 0, warmth: F32 = 1, is_over: Bool = false }

pub type Reunions { pub readonly warm: List<Reunion> = [], pub readonly total: Int = 0 }

pub fn Reunions.new() -> Reunions { Reunions {} }

pub fn Reunions.step(edit self, parents: Mothers, seconds: F32) {
  for one in parents.ashore {
    if one.is_with_pup() and not @warm.any(other => other.id == one.id() and not other.is_over) {
      @warm.push(Reunion { id: one.id(), at: one.body.at })
      @total += 1
    }
  }

  for edit reunion in @warm { reunion.step(parents, seconds) }
  @warm.retain(reunion => reunion.warmth > 0)
}

fn Reunion.step(edit self, parents: Mothers, seconds: F32) {
  @age += seconds
  if not @is_over and parents.find(@id) is some(one) and one.is_with_pup() {
    @at = one.body.at
  } else {
    @is_over = true
    @warmth -= seconds / cooling_seconds
  }
}
