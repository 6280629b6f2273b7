// All of the colony's milk, in whole milliliters. Other modules can only move it by these methods.
import ./family { Family, Spot, are_close, family_count }
import ./search { Search }

pub const full_load = 1200
pub const belly_size = 1500

pub type Load = Int where 0 <= it <= full_load
pub type Belly = Int where 0 <= it <= belly_size

// `loads` has what each mother carries, and `bellies` what each pup has yet to digest.
pub type Milk {
  pub readonly loads: List<Load>,
  pub readonly bellies: List<Belly>,
  pub readonly made: Int,
  pub readonly digested: Int = 0,
} where loads.size == family_count and bellies.size == family_count
  // Every drop that was ever made is in a mother, in a pup, or digested.
  claim @made == @loads.sum() + @bellies.sum() + @digested
  claim every method { @is_exchanged_exactly(old self) }
  // She gets milk only from the sea, and never back from her pup.
  claim every method except [refill] {
    every id in 0..family_count { @loads[id] <= (old @loads)[id] }
  }

// Whatever milk a mother has lost, her pup has gained, and no pup has gained any other.
pub spec fn Milk.is_exchanged_exactly(self, since: Milk) -> Bool {
  every id in 0..family_count {
    (lost, gained) = (since.loads[id] - @loads[id], @bellies[id] - since.bellies[id])
    if lost > 0 or gained > 0 { gained == lost }
  }
}

pub fn Milk.new(take bellies: List<Belly>) -> Milk {
  require bellies.size == family_count
  claim result.bellies == bellies and result.digested == 0
  claim every load in result.loads { load == 0 }

  made: Int = bellies.sum()
  Milk { loads: List.filled(family_count, 0), bellies, made }
}

// A mother comes back from the sea with a full load.
pub fn Milk.refill(edit self, mother: Family) {
  claim @loads[mother] == full_load
  claim every other in 0..family_count { other == mother or @loads[other] == (old @loads)[other] }
  claim @bellies == old @bellies and @digested == old @digested

  @made += full_load - @loads[mother]
  @loads[mother] = full_load
}

// Moves up to a mouthful from the mother whose search this is to a pup, and returns how much.
pub fn Milk.nurse(
  edit self,
  search: Search,
  pup: Family,
  mother_at: Spot,
  pup_at: Spot,
  mouthful: Load,
) -> Int {
  spec mother = search.mother
  spec may_nurse = search.recognized == pup and are_close(mother_at, pup_at)
  spec room = belly_size - old @bellies[pup]
  claim result == (if may_nurse { min(mouthful, min(old @loads[mother], room)) } else { 0 })

  // What she loses is what it gains.
  claim @loads[mother] == old @loads[mother] - result
  claim @bellies[pup] == old @bellies[pup] + result
  claim @made == old @made and @digested == old @digested

  // Whichever pup asks, no other family's milk changes, and none flows backward.
  claim every other in 0..family_count {
    other == mother
      or (@loads[other] == (old @loads)[other] and @bellies[other] == (old @bellies)[other])
  }

  claim result >= 0

  // A meal that isn't over never stalls while they're together.
  claim if may_nurse and mouthful > 0 { (result == 0) == (old self).is_meal_over(mother) }

  if search.recognized != pup or not are_close(mother_at, pup_at) { return 0 }
  amount = min(mouthful, min(@loads[search.mother], belly_size - @bellies[pup]))
  @loads[search.mother] -= amount
  @bellies[pup] += amount
  amount
}

// A pup digests one milliliter, if it has any.
pub fn Milk.digest(edit self, pup: Family) {
  claim @bellies[pup] == max(old @bellies[pup] - 1, 0)
  claim every other in 0..family_count { other == pup or @bellies[other] == (old @bellies)[other] }
  claim @loads == old @loads and @made == old @made

  if @bellies[pup] == 0 { return }
  @bellies[pup] -= 1
  @digested += 1
}

// Whether a family's meal is over, because she has no more or it has no room.
pub fn Milk.is_meal_over(self, family: Family) -> Bool {
  claim result == (min(@loads[family], 1500 - @bellies[family]) == 0)

  // No meal is over while the pup is still hungry and she has milk for it.
  claim if @is_hungry(family) and @loads[family] > 0 { not result }

  @loads[family] == 0 or @bellies[family] == belly_size
}

pub fn Milk.is_hungry(self, pup: Family) -> Bool {
  claim result == (@bellies[pup] < 300)

  @bellies[pup] < belly_size / 5
}
