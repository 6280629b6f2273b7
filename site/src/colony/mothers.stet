// The coming and going of the mothers. Most of them are at sea at any time.
import random { Rng }
import shading { Vec2, vec2 }
import ../rules/family { Family, are_close, family_count }
import ../rules/milk { Milk }
import ./beach
import ./body { between }
import ./guidance { Guidance }
import ./mother { Mother }
import ./nursing
import ./pups { Pups }
import ./seeking

pub const arrivals_a_second: F32 = 1.2
const elbow_room: F32 = 1.1

// `at_sea` is in the order that they'll come back, and `until_next` counts down to the first.
// `awaited` is one of those, whom the viewer will guide when she lands. `shown` has those whose
// pups the viewer has been shown on this trip.
pub type Mothers {
  pub ashore: List<Mother> = [],
  pub readonly at_sea: List<Family>,
  until_next: F32 = 0,
  pub readonly awaited: Family? = none,
  shown: List<Family> = [],
}
  // The viewer is never to guide one of them, and each stays among them until she lands.
  claim if @awaited is some(id) { not @shown.has(id) }
  claim every method except [step, land_next] {
    every id in old @shown { @shown.has(id) }
  }

pub fn Mothers.new(take at_sea: List<Family>) -> Mothers { Mothers { at_sea } }

pub fn Mothers.find(self, id: Family) -> read Mother? { @ashore.first_where(one => one.id() == id) }

pub spec fn Mothers.all_heed_their_noses(self) -> Bool {
  every one in @ashore { one.heeds_her_nose() }
}

// No mother is lost, or is in two places at once.
pub spec fn Mothers.are_each_in_one_place(self) -> Bool {
  every id: Family { @at_sea.count_of(id) + @ids_ashore().count_of(id) == 1 }
}

// Each mother ashore remembers what she did before, or else has just landed, with nobody ruled out.
pub spec fn Mothers.all_remember(self, since: Mothers) -> Bool {
  every one in @ashore {
    (any was in since.ashore { one.remembers(was) })
      or (one.id() == since.at_sea.first() and one.search.rejected.is_empty())
  }
}

// Each mother ashore has done only as she was told, or else has just landed, with no tap to act on.
pub spec fn Mothers.all_obey(self, since: Mothers) -> Bool {
  every one in @ashore {
    (any was in since.ashore { one.id() == was.id() and one.obeys(was) })
      or (one.id() == since.at_sea.first()
        and one.errand is :returning | :calling
        and one.tapped() is none)
  }
}

spec fn Mothers.ids_ashore(self) -> [Family] { @ashore.map(one => one.id()) }

// A mother who's at sea comes back at once, ahead of her turn.
pub fn Mothers.summon(edit self, id: Family) {
  claim identical(@ashore, old @ashore) and is_permutation(@at_sea, old @at_sea)

  place = @at_sea.find(id) else return
  @at_sea.insert(0, @at_sea.remove(place))
  @until_next = 0
}

// The mother whom the viewer is guiding, at sea or ashore.
pub fn Mothers.guided(self) -> Family? {
  if @awaited is some(id) { id } else { @guided_ashore()?.id() }
}

pub fn Mothers.guided_ashore(self) -> read Mother? { @ashore.first_where(one => one.is_guided()) }

// The viewer has to find a guided mother's pup by ear, so nothing may point it out unless she's
// lying with it.
pub fn Mothers.is_pup_secret(self, id: Family) -> Bool {
  @guided() == id and not (@find(id) is some(one) and one.is_with_pup())
}

// Takes note that a family is on the card, which puts a gold ring on a pup that isn't a secret.
pub fn Mothers.note_followed(edit self, id: Family) {
  proved require @are_each_in_one_place()
  claim identical(self, Mothers { ..old self, shown: @shown })
  claim if @at_sea.has(id) and @awaited != id { @shown.has(id) } else { @shown == old @shown }

  if @at_sea.has(id) and not @is_pup_secret(id) and not @shown.has(id) { @shown.push(id) }
}

// Hands back any guided mother, and guides the next one due whose pup hasn't been shown. Everyone
// keeps her place in the line.
pub fn Mothers.guide_next(edit self) {
  claim @guided_ashore() is none and identical(@at_sea, old @at_sea)

  previous = @guided()
  @hand_back()
  @awaited = @at_sea.first_where(id => id != previous and not @shown.has(id))
}

pub fn Mothers.hand_back(edit self) {
  claim @guided() is none and identical(@at_sea, old @at_sea)
  claim identical(@ashore, (old @ashore).map(one => Mother { ..one, guidance: none }))

  @awaited = none
  for edit one in @ashore { one.guidance = none }
}

// Passes a tap to the guided mother. Returns true if it meant a pup that she has ruled out.
pub fn Mothers.steer(edit self, place: Vec2, young: Pups) -> Bool {
  index = @ashore.find_where(one => one.is_guided()) else return false
  @ashore[index].hear_tap(place, young)
}

pub fn Mothers.step(edit self, edit young: Pups, edit supply: Milk, edit rng: Rng, seconds: F32) {
  claim if (old self).all_heed_their_noses() { @all_heed_their_noses() }
  claim if (old self).are_each_in_one_place() { @are_each_in_one_place() }

  claim @all_remember(old self)
  claim @all_obey(old self)
  claim every id in old @shown { @shown.has(id) or @ids_ashore().has(id) }

  // Milk only passes within a family. The next to land fills up at sea.
  claim every id in 0..family_count {
    id == old @at_sea.first()
      or supply.loads[id] + supply.bellies[id] == (old supply.loads)[id] + (old supply.bellies)[id]
  }

  @until_next -= seconds
  if @until_next <= 0 and not @at_sea.is_empty() { @land_next(young, edit supply, edit rng) }

  // Each mother is one who was ashore before, in the same place in the list, or is the new one.
  spec were = old @ashore
  spec landed = @ashore
  prove every k, one in landed {
    if k < were.size {
      identical(one, were[k])
    } else {
      one.id() == old @at_sea.first()
        and one.errand == :returning
        and one.search.rejected.is_empty()
        and one.tapped() is none
    }
  }

  @make_room(seconds)
  @run_errands(edit young, edit supply, seconds)

  prove @all_remember(old self)
  prove @all_obey(old self)
  @see_off()
}

fn Mothers.run_errands(edit self, edit young: Pups, edit supply: Milk, seconds: F32) {
  claim if (old self).all_heed_their_noses() { @all_heed_their_noses() }
  claim identical(@at_sea, old @at_sea) and identical(@ids_ashore(), (old self).ids_ashore())
  claim every k, one in @ashore { one.remembers((old @ashore)[k]) }
  claim every k, one in @ashore { one.obeys((old @ashore)[k]) }
  claim every k, one in @ashore {
    if (old @ashore)[k].errand == :returning {
      one.errand is :returning | :calling
        and one.search.rejected == (old @ashore)[k].search.rejected
    }
  }

  claim every id in 0..family_count {
    supply.loads[id] + supply.bellies[id] == (old supply.loads)[id] + (old supply.bellies)[id]
  }

  for edit one in @ashore {
    run_errand(edit one, edit young, edit supply, seconds)
    one.keep_footing()
    young.nudge_from(one.body.at, if one.is_with_pup() { 1.2 } else { 0.62 }, seconds)
  }
}

// Those who have swum out of sight join the back of the line.
fn Mothers.see_off(edit self) {
  claim if (old self).all_heed_their_noses() { @all_heed_their_noses() }
  claim if (old self).are_each_in_one_place() { @are_each_in_one_place() }
  claim identical(@ashore, (old @ashore).filter(one => not one.is_gone()))

  proof each_goes_or_stays(@ashore)
  @at_sea.append(@ashore.filter(one => one.is_gone()).map(one => one.id()))
  @ashore.retain(one => not one.is_gone())
}

proof fn each_goes_or_stays(ashore: [Mother]) {
  spec gone = ashore.filter(one => one.is_gone())
  spec staying = ashore.filter(one => not one.is_gone())
  claim is_permutation(
    gone.map(one => one.id()) + staying.map(one => one.id()),
    ashore.map(one => one.id()),
  )

  // Those who go and those who stay make up all of them.
  permutation_partition(ashore, one => one.is_gone(), one => not one.is_gone())

  // What holds of the mothers holds of their numbers.
  permutation_map(gone + staying, ashore, one => one.id())
  map_join(gone, staying, one => one.id())
}

fn Mothers.land_next(edit self, young: Pups, edit supply: Milk, edit rng: Rng) {
  claim if (old self).are_each_in_one_place() { @are_each_in_one_place() }

  id = @at_sea.remove(0)
  @shown.retain(other => other != id)
  place = young.all[id].meeting_place
  supply.refill(id)
  var one = Mother(id, place, place.x + between(edit rng, -6, 6))
  if @awaited == id { (one.guidance, @awaited) = (Guidance {}, none) }
  @ashore.push(one)
  @until_next = between(edit rng, 0, 2 / arrivals_a_second)
}

fn run_errand(edit one: Mother, edit young: Pups, edit supply: Milk, seconds: F32) {
  claim if (old one).heeds_her_nose() { one.heeds_her_nose() }
  claim one.id() == (old one).id() and one.remembers(old one) and one.obeys(old one)
  claim if (old one).errand == :returning {
    one.errand is :returning | :calling and one.search.rejected == (old one).search.rejected
  }

  // The pup that she's beside when she gives milk is her own.
  claim supply.loads[one.id()] == (old supply.loads)[one.id()]
    or are_close(beach.spot(one.body.at), beach.spot(young.all[one.id()].body.at))

  one.elapsed += seconds
  id = one.id()
  match one.errand {
    :nursing | :napping => nursing.step(edit one, edit young.all[id], edit supply, seconds)
    :leaving => one.travel_to(vec2(one.meeting_place.x, beach.size.y + 9), seconds)
    else => seeking.step(edit one, edit young, supply, seconds)
  }
}

// A mother who's sniffing, or lying with her pup, stays where she is, and the others go around her.
fn Mothers.make_room(edit self, seconds: F32) {
  claim if (old self).all_heed_their_noses() { @all_heed_their_noses() }
  claim identical(@at_sea, old @at_sea) and identical(@ids_ashore(), (old self).ids_ashore())
  claim @ashore.size == (old @ashore).size
  claim every k, one in @ashore {
    identical(one, Mother { ..(old @ashore)[k], body: one.body })
  }

  for i in 0..@ashore.size {
    if @ashore[i].is_sniffing() or @ashore[i].is_with_pup() { continue }
    for j in 0..@ashore.size {
      if @ashore[j].body.is_within(elbow_room, @ashore[i].body.at) {
        overlap = @ashore[i].body.overlap(@ashore[j].body.at, elbow_room)
        @ashore[i].push(overlap * (3 * seconds))
      }
    }
  }
}
