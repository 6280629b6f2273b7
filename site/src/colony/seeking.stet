// How a mother finds her pup: by memory, then by call, and then by smell.
import shading { Vec2, direction, sqrt }
import ../rules/family { Family, are_close, family_count }
import ../rules/milk { Milk }
import ../rules/voice
import ./beach
import ./body { Gait }
import ./mother { Mother }
import ./pup { Pup }
import ./pups { Pups }

pub const earshot: F32 = 3.4
const loudest_reach: F32 = 10
pub const call_seconds: F32 = 1.7
const sniff_seconds: F32 = 0.8
pub const search_seconds: F32 = 75
const rest_seconds: F32 = 5

// She gives up on reaching a pup or a place after this long.
const walk_seconds: F32 = 9

// In meters a second. It's far slower than real sound, so that answers can be seen to follow a
// call.
const sound_speed: F32 = 3.2

const lope = Gait { speed: 1.9, turning: 1.8 }

// Takes one step of her search. It ends with her errand being `nursing`.
pub fn step(edit seeker: Mother, edit young: Pups, supply: Milk, seconds: F32) {
  spec id = old seeker.id()
  spec was = old seeker
  claim seeker.id() == id
  claim if was.heeds_her_nose() { seeker.heeds_her_nose() }

  // A guided mother sniffs just once for each tap, since a sniff that's over isn't begun again.
  claim seeker.obeys(was)
  claim if was.is_sniffing() and seeker.is_sniffing() {
    was.errand == seeker.errand and not (was.elapsed > 0.8)
  }

  // She forgets her rejections only after a rest, and rests only when she has run out of answers.
  claim (was.errand == :resting and seeker.errand == :returning)
    or (every pup in was.search.rejected { seeker.search.rejected.has(pup) })
  claim seeker.remembers(was)
  claim if seeker.errand == :resting and was.errand != :resting {
    seeker.searched > 75 and seeker.search.leads.is_empty()
  }

  claim if seeker.errand != :returning {
    identical(
      seeker.searched,
      if was.is_searching() { was.searched + seconds } else { was.searched },
    )
  }

  // A verdict takes a sniff, with her nose at the place where that pup really is.
  claim every pup in seeker.search.rejected {
    was.search.rejected.has(pup) or has_smelled(was, seeker, young, pup)
  }

  // If her own pup is in range when she has finished sniffing it, they're together.
  claim if seeker.errand != was.errand and has_smelled(was, seeker, young, id) {
    seeker.errand == :nursing
  }

  // If a stranger is, it's ruled out, so she won't check it again.
  claim every pup in 0..family_count {
    if pup != id and seeker.errand != was.errand and has_smelled(was, seeker, young, pup) {
      seeker.search.rejected.has(pup)
    }
  }

  // A reunion, and nothing else, moves their meeting place to where the pup is.
  claim if seeker.is_with_pup() and not was.is_with_pup() {
    has_smelled(was, seeker, young, id)
      and identical(seeker.meeting_place, young.all[id].body.at)
      and identical(young.all[id].meeting_place, young.all[id].body.at)
  } else {
    identical(seeker.meeting_place, was.meeting_place) and keep_their_places(old young, young)
  }

  if seeker.is_searching() { seeker.searched += seconds }
  if seeker.is_guided() and seeker.errand is :waiting | :roaming(_) | :approaching(_) {
    heed_guide(edit seeker)
  }

  match seeker.errand {
    :returning => go_to_meeting_place(edit seeker, edit young, supply, seconds)
    :calling => {
      seeker.body.halt(seconds)
      if seeker.elapsed > call_seconds { decide(edit seeker, young) }
    }
    :waiting => {
      seeker.body.halt(seconds)
      if not seeker.is_guided() { decide(edit seeker, young) }
    }
    :roaming(goal) => roam(edit seeker, edit young, supply, goal, seconds)
    :approaching(pup) => approach(edit seeker, edit young, pup, seconds)
    :sniffing(pup) => {
      lean_in(edit seeker, young.all[pup], seconds)
      if seeker.elapsed > sniff_seconds { judge(edit seeker, edit young, supply, pup) }
    }
    :resting => rest(edit seeker, seconds)
    :nursing | :napping | :leaving => {}
  }
}

spec fn has_smelled(was: Mother, now: Mother, young: Pups, pup: Family) -> Bool {
  was.errand == :sniffing(pup)
    and are_close(beach.spot(now.nose()), beach.spot(young.all[pup].body.at))
}

spec fn keep_their_places(were: Pups, now: Pups) -> Bool {
  now.all.size == were.all.size
    and every id, one in were.all { identical(now.all[id].meeting_place, one.meeting_place) }
}

// A bull may be asleep on the very spot, so after a few seconds beside it she calls from there.
fn go_to_meeting_place(edit seeker: Mother, edit young: Pups, supply: Milk, seconds: F32) {
  seeker.travel_to(seeker.meeting_place, seconds)
  if not seeker.body.is_within(3.5, seeker.meeting_place) { seeker.elapsed = 0 }
  if seeker.body.is_within(1, seeker.meeting_place) or seeker.elapsed > 4 {
    call(edit seeker, edit young, supply)
  }
}

fn call(edit seeker: Mother, edit young: Pups, supply: Milk) {
  seeker.begin(:calling)

  // The viewer chooses among the answers to her latest call alone.
  nose = seeker.nose()
  if edit seeker.guidance is some(guide) {
    guide.calls.push(nose)
    seeker.search.drop_leads()
  }

  // After a failed search she calls at the top of her voice, which her own pup knows from far off.
  if seeker.setbacks > 0 and young.all[seeker.id()].body.is_within(loudest_reach, seeker.nose()) {
    young.all[seeker.id()].start_home()
  }

  for id in young.near(seeker.nose(), earshot) {
    edit listener = young.all[id]
    if not listener.is_with_mother() and voice.answers(id, seeker.id(), supply.is_hungry(id)) {
      listener.answer(
        seeker.nose(),
        delay: (listener.body.at - seeker.nose()).length() / sound_speed,
      )
      seeker.search.hear(id)
    }
  }
}

// Unless she's calling or sniffing, a guided mother rests as soon as her time is up, and until then
// acts on the last tap. That may have been on the very pup that she has just ruled out.
fn heed_guide(edit seeker: Mother) {
  if seeker.searched > search_seconds {
    seeker.search.drop_leads()
    seeker.clear_guidance()
    return seeker.begin(:resting)
  }

  edit guide = seeker.guidance else return
  match guide.order.take() {
    some(:sniff(pup)) if not seeker.search.rejected.has(pup) => seeker.begin(:approaching(pup))
    some(:call_from(place)) => seeker.begin(:roaming(place))
    else => {}
  }
}

// She can't tell the answers apart by ear, so without a guide she tries the nearest first.
fn decide(edit seeker: Mother, young: Pups) {
  if seeker.is_guided() {
    seeker.begin(:waiting)
    return heed_guide(edit seeker)
  }

  nose = seeker.nose()
  nearest = seeker.search.leads.min_by(id => (young.all[id].body.at - nose).length_squared())
  if nearest is some(pup) {
    seeker.begin(:approaching(pup))
  } else if seeker.searched > search_seconds {
    seeker.begin(:resting)
  } else {
    seeker.legs += 1
    seeker.begin(:roaming(next_calling_place(seeker)))
  }
}

// The places wind outward from the meeting place like the seeds of a sunflower, which covers the
// ground evenly. After a failed search she spreads them wider, and now and then starts close again.
fn next_calling_place(seeker: Mother) -> Vec2 {
  angle = F32(seeker.id() + seeker.setbacks) - F32(seeker.legs) * 2.4 * favored_side(seeker)
  distance = sqrt(F32(seeker.legs)) * (2.7 + F32(seeker.setbacks % 3))
  beach.on_sand(seeker.meeting_place + direction(angle) * distance)
}

fn favored_side(seeker: Mother) -> F32 {
  if seeker.id() % 2 == 0 { 1 } else { -1 }
}

// A guided mother goes straight there, and stops with her nose at the place that was tapped.
fn roam(edit seeker: Mother, edit young: Pups, supply: Milk, goal: Vec2, seconds: F32) {
  way = if seeker.is_guided() { goal } else { long_way_round(seeker, goal) }
  seeker.body.walk_toward(way, lope, seconds)
  is_there = seeker.body.is_within(if seeker.is_guided() { 0.7 } else { 1.2 }, goal)
  if is_there or seeker.elapsed > walk_seconds { call(edit seeker, edit young, supply) }
}

// She sets off by turning to her favored side, even if the other would be shorter. That sweeps her
// past more of the crowd, and ties a loop in her track.
fn long_way_round(seeker: Mother, goal: Vec2) -> Vec2 {
  is_facing = seeker.body.facing.dot((goal - seeker.body.at).normalize_or_zero()) > 0.85
  if is_facing or seeker.elapsed > 3.5 { return goal }
  seeker.body.at + seeker.body.facing.perpendicular() * (favored_side(seeker) * 3)
}

fn approach(edit seeker: Mother, edit young: Pups, pup: Family, seconds: F32) {
  seeker.body.walk_toward(young.all[pup].body.at, mother.walk, seconds)
  seeker.keep_footing()
  if is_in_reach(seeker, young.all[pup]) {
    if not young.all[pup].is_with_mother() { young.all[pup].watch(seeker.body.at, sniff_seconds) }

    // She judges in the step after her time is up, and it has to be there till that step is over.
    young.all[pup].hold_still(sniff_seconds + 2 * seconds)
    seeker.begin(:sniffing(pup))
  } else if seeker.elapsed > walk_seconds {
    // It keeps its ring, so that a viewer can send her after it again.
    if not seeker.is_guided() { seeker.search.drop_lead(pup) }
    decide(edit seeker, young)
  }
}

// This is a little inside the range at which she can smell it.
fn is_in_reach(seeker: Mother, one: Pup) -> Bool { one.body.is_within(0.6, seeker.nose()) }

// She slides to a stop, but never so far that the pup would be out of reach.
fn lean_in(edit seeker: Mother, sniffed: Pup, seconds: F32) {
  from = seeker.body.at
  seeker.body.halt(seconds)
  if not is_in_reach(seeker, sniffed) { seeker.body.at = from }
}

fn judge(edit seeker: Mother, edit young: Pups, supply: Milk, pup: Family) {
  pup_at = young.all[pup].body.at
  verdict = seeker.search.sniff(pup, beach.spot(seeker.nose()), beach.spot(pup_at))
  if verdict == :hers {
    (seeker.meeting_place, young.all[pup].meeting_place) = (pup_at, pup_at)
    return seeker.begin(:nursing)
  }

  if verdict == :stranger { young.all[pup].shy_from(seeker.body.at) }

  // When the last answer turns out to be wrong, she calls once more before she moves on.
  is_out_of_answers = seeker.search.leads.is_empty() and seeker.searched < search_seconds
  if is_out_of_answers and not seeker.is_guided() {
    call(edit seeker, edit young, supply)
  } else {
    decide(edit seeker, young)
  }
}

fn rest(edit seeker: Mother, seconds: F32) {
  seeker.body.halt(seconds)
  if seeker.elapsed > rest_seconds {
    seeker.setbacks += 1
    seeker.search_afresh()
  }
}
