// A grid of square meters, for finding the pups near a place without looking at all of them.
import shading { Vec2 }
import ../rules/family { Family, family_count }
import ./beach

const columns = beach.size.x.to_int_clamped()
const rows = beach.size.y.to_int_clamped()

// The pups in a square form a chain, which begins in `first` and goes on through `next`.
pub type Crowd { first: List<Family?>, next: List<Family?> }

pub fn Crowd.new() -> Crowd {
  Crowd { first: List.filled(columns * rows, none), next: List.filled(family_count, none) }
}

pub fn Crowd.refile(edit self, place_of: fn(Family) -> Vec2) {
  @first.fill(none)
  for pup in 0..family_count {
    at = place_of(pup)
    square = row(at.y) * columns + column(at.x)
    @next[pup] = @first[square]
    @first[square] = pup
  }
}

// Visits every pup that was filed within `radius` of a place, and some that are a little farther.
pub fn Crowd.each_near(self, at: Vec2, radius: F32, visit: fn(Family)) {
  (left, right) = (column(at.x - radius), column(at.x + radius))
  for y in row(at.y - radius)..=row(at.y + radius) {
    for x in left..=right {
      var link = @first[y * columns + x]
      while link is some(pup) {
        visit(pup)
        link = @next[pup]
      }
    }
  }
}

fn column(x: F32) -> Int { x.to_int_clamped(0, columns - 1) }
fn row(y: F32) -> Int { y.to_int_clamped(0, rows - 1) }
