// What the rules know of a seal: which family it belongs to, and where it is.

pub const family_count = 2400

// A family is one mother and one pup, who share this number. It stands for their scent.
pub type Family = Int where 0 <= it < family_count

// A place on the beach, in whole centimeters.
pub data Spot { x: i16, y: i16 }

// A mother can smell or nurse a pup that's no more than this many centimeters away.
pub const close_range = 70

pub fn are_close(a: Spot, b: Spot) -> Bool {
  claim if result {
    (Int(a.x) - b.x).abs() <= 70 and (Int(a.y) - b.y).abs() <= 70
  }

  claim result == ((a.x - b.x) * (a.x - b.x) + (a.y - b.y) * (a.y - b.y) <= 70 * 70)

  (across, down) = (Int(a.x) - b.x, Int(a.y) - b.y)
  across * across + down * down <= close_range * close_range
}

expect are_close(Spot { x: 100, y: 100 }, Spot { x: 142, y: 44 })
expect not are_close(Spot { x: 100, y: 100 }, Spot { x: 143, y: 44 })
expect not are_close(Spot { x: -32768, y: -32768 }, Spot { x: 32767, y: 32767 })
