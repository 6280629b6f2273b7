// How a mother finds her pup: by memory, then by call, and then by smell. This file has the rules
// of any search, and the moves that it's made of. Its two parts have the two ways of searching.
import shading { Vec2, direction, sqrt }
import ../rules/family { Family, are_close, family_count }
import ../rules/milk { Milk }
import ../rules/voice
import ./beach
import ./body { Gait }
import ./mother { Mother }
import ./pup { Pup }
import ./pups { Pups }

part seeking_alone, seeking_guided

pub const earshot: F32 = 3.4
const loudest_reach: F32 = 10
pub const call_seconds: F32 = 1.7
const sniff_seconds: F32 = 0.8
pub const search_seconds: F32 = 75
const rest_seconds: F32 = 5

// She gives up on reaching a pup or a place after this long.
const walk_seconds: F32 = 9

// In meters a second. It's far slower than real sound, so that answers can be seen to follow a
// call.
const sound_speed: F32 = 3.2

const lope = Gait { speed: 1.9, turning: 1.8 }

// Takes one step of her search. It ends with her errand being `nursing`.
pub fn step(edit seeker: Mother, edit young: Pups, supply: Milk, seconds: F32) {
  spec id = old seeker.id()
  spec was = old seeker
  claim seeker.id() == id
  claim if was.heeds_her_nose() { seeker.heeds_her_nose() }

  // A guided mother sniffs just once for each tap, since a sniff that's over isn't begun again.
  claim seeker.obeys(was)
  claim if was.is_sniffing() and seeker.is_sniffing() {
    was.errand == seeker.errand and not (was.elapsed > 0.8)
  }

  // She forgets her rejections only as a rest ends.
  claim seeker.remembers(was)

  // She rests only when she has run out of time and answers, and afterward she starts over.
  claim if seeker.errand == :resting and was.errand != :resting {
    seeker.searched > 75 and seeker.search.leads.is_empty()
  }

  claim if was.errand == :resting { seeker.errand is :resting | :returning }

  // Her clock runs just while she searches.
  claim if seeker.errand != :returning {
    identical(
      seeker.searched,
      if was.is_searching() { was.searched + seconds } else { was.searched },
    )
  }

  // A verdict takes a sniff, with her nose at the place where that pup really is.
  claim every pup in seeker.search.rejected {
    was.search.rejected.has(pup) or has_smelled(was, seeker, young, pup)
  }

  // If her own pup is in range when she has finished sniffing it, they're together.
  claim if seeker.errand != was.errand and has_smelled(was, seeker, young, id) {
    seeker.errand == :nursing
  }

  // If a stranger is, it's ruled out, so she won't check it again.
  claim every pup in 0..family_count {
    if pup != id and seeker.errand != was.errand and has_smelled(was, seeker, young, pup) {
      seeker.search.rejected.has(pup)
    }
  }

  // A reunion, and nothing else, moves their meeting place to where the pup is.
  claim if seeker.is_with_pup() and not was.is_with_pup() {
    has_smelled(was, seeker, young, id)
      and identical(seeker.meeting_place, young.all[id].body.at)
      and identical(young.all[id].meeting_place, young.all[id].body.at)
  } else {
    identical(seeker.meeting_place, was.meeting_place) and keep_their_places(old young, young)
  }

  if seeker.is_searching() { seeker.searched += seconds }
  if seeker.is_guided() {
    search_guided(edit seeker, edit young, supply, seconds)
  } else {
    search_alone(edit seeker, edit young, supply, seconds)
  }
}

spec fn has_smelled(was: Mother, now: Mother, young: Pups, pup: Family) -> Bool {
  was.errand == :sniffing(pup)
    and are_close(beach.spot(now.nose()), beach.spot(young.all[pup].body.at))
}

spec fn keep_their_places(were: Pups, now: Pups) -> Bool {
  now.all.size == were.all.size
    and every id, one in were.all { identical(now.all[id].meeting_place, one.meeting_place) }
}

fn go_to_meeting_place(edit seeker: Mother, seconds: F32) {
  seeker.travel_to(seeker.meeting_place, seconds)
  if not seeker.body.is_within(3.5, seeker.meeting_place) { seeker.elapsed = 0 }
}

// A bull may be asleep on the very spot, so after a few seconds beside it she's near enough.
fn is_at_meeting_place(seeker: Mother) -> Bool {
  seeker.body.is_within(1, seeker.meeting_place) or seeker.elapsed > 4
}

fn call(edit seeker: Mother, edit young: Pups, supply: Milk) {
  seeker.begin(:calling)

  // After a failed search she calls at the top of her voice, which her own pup knows from far off.
  if seeker.setbacks > 0 and young.all[seeker.id()].body.is_within(loudest_reach, seeker.nose()) {
    young.all[seeker.id()].start_home()
  }

  for id in young.near(seeker.nose(), earshot) {
    edit listener = young.all[id]
    if not listener.is_with_mother() and voice.answers(id, seeker.id(), supply.is_hungry(id)) {
      listener.answer(
        seeker.nose(),
        delay: (listener.body.at - seeker.nose()).length() / sound_speed,
      )
      seeker.search.hear(id)
    }
  }
}

// She begins to sniff it once it's in reach.
fn approach(edit seeker: Mother, edit young: Pups, pup: Family, seconds: F32) {
  seeker.body.walk_toward(young.all[pup].body.at, mother.walk, seconds)
  seeker.keep_footing()
  if is_in_reach(seeker, young.all[pup]) {
    if not young.all[pup].is_with_mother() { young.all[pup].watch(seeker.body.at, sniff_seconds) }

    // She judges in the step after her time is up, and it has to be there till that step is over.
    young.all[pup].hold_still(sniff_seconds + 2 * seconds)
    seeker.begin(:sniffing(pup))
  }
}

// This is a little inside the range at which she can smell it.
fn is_in_reach(seeker: Mother, one: Pup) -> Bool { one.body.is_within(0.6, seeker.nose()) }

// She slides to a stop, but never so far that the pup would be out of reach.
fn lean_in(edit seeker: Mother, sniffed: Pup, seconds: F32) {
  from = seeker.body.at
  seeker.body.halt(seconds)
  if not is_in_reach(seeker, sniffed) { seeker.body.at = from }
}

// She begins to nurse it if it's hers. Otherwise the caller has to give her a new errand.
fn judge(edit seeker: Mother, edit young: Pups, pup: Family) {
  pup_at = young.all[pup].body.at
  verdict = seeker.search.sniff(pup, beach.spot(seeker.nose()), beach.spot(pup_at))
  if verdict == :hers {
    (seeker.meeting_place, young.all[pup].meeting_place) = (pup_at, pup_at)
    return seeker.begin(:nursing)
  }

  if verdict == :stranger { young.all[pup].shy_from(seeker.body.at) }
}

fn rest(edit seeker: Mother, seconds: F32) {
  seeker.body.halt(seconds)
  if seeker.elapsed > rest_seconds {
    seeker.setbacks += 1
    seeker.search_afresh()
  }
}
