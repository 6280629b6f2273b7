// How a mother searches by herself.
part of seeking

// She only has to cover the ground, so she calls from anywhere within this many meters of her goal.
const near_enough: F32 = 1.2

fn search_alone(edit seeker: Mother, edit young: Pups, supply: Milk, seconds: F32) {
  claim if (old seeker).heeds_her_nose() { seeker.heeds_her_nose() }

  match seeker.errand {
    :returning => {
      go_to_meeting_place(edit seeker, seconds)
      if is_at_meeting_place(seeker) { call(edit seeker, edit young, supply) }
    }
    :calling => {
      seeker.body.halt(seconds)
      if seeker.elapsed > call_seconds { decide(edit seeker, young) }
    }
    // She has just been handed back.
    :waiting => {
      seeker.body.halt(seconds)
      decide(edit seeker, young)
    }
    :roaming(goal) => {
      seeker.body.walk_toward(long_way_round(seeker, goal), lope, seconds)
      if seeker.body.is_within(near_enough, goal) or seeker.elapsed > walk_seconds {
        call(edit seeker, edit young, supply)
      }
    }
    :approaching(pup) => {
      approach(edit seeker, edit young, pup, seconds)
      if not seeker.is_sniffing() and seeker.elapsed > walk_seconds {
        seeker.search.drop_lead(pup)
        decide(edit seeker, young)
      }
    }
    :sniffing(pup) => {
      lean_in(edit seeker, young.all[pup], seconds)
      if seeker.elapsed > sniff_seconds {
        judge(edit seeker, edit young, pup)
        if not seeker.is_with_pup() { move_on(edit seeker, edit young, supply) }
      }
    }
    :resting => rest(edit seeker, seconds)
    :nursing | :napping | :leaving => {}
  }
}

// When the last answer turns out to be wrong, she calls once more before she goes elsewhere.
fn move_on(edit seeker: Mother, edit young: Pups, supply: Milk) {
  if seeker.search.leads.is_empty() and seeker.searched < search_seconds {
    call(edit seeker, edit young, supply)
  } else {
    decide(edit seeker, young)
  }
}

// She can't tell the answers apart by ear, so she tries the nearest first.
fn decide(edit seeker: Mother, young: Pups) {
  nose = seeker.nose()
  nearest = seeker.search.leads.min_by(id => (young.all[id].body.at - nose).length_squared())
  if nearest is some(pup) {
    seeker.begin(:approaching(pup))
  } else if seeker.searched > search_seconds {
    seeker.begin(:resting)
  } else {
    seeker.legs += 1
    seeker.begin(:roaming(next_calling_place(seeker)))
  }
}

// The places wind outward from the meeting place like the seeds of a sunflower, which covers the
// ground evenly. After a failed search she spreads them wider, and now and then starts close again.
fn next_calling_place(seeker: Mother) -> Vec2 {
  angle = F32(seeker.id() + seeker.setbacks) - F32(seeker.legs) * 2.4 * favored_side(seeker)
  distance = sqrt(F32(seeker.legs)) * (2.7 + F32(seeker.setbacks % 3))
  beach.on_sand(seeker.meeting_place + direction(angle) * distance)
}

// She sets off by turning to her favored side, even if the other would be shorter. That sweeps her
// past more of the crowd, and ties a loop in her track.
fn long_way_round(seeker: Mother, goal: Vec2) -> Vec2 {
  is_facing = seeker.body.facing.dot((goal - seeker.body.at).normalize_or_zero()) > 0.85
  if is_facing or seeker.elapsed > 3.5 { return goal }
  seeker.body.at + seeker.body.facing.perpendicular() * (favored_side(seeker) * 3)
}

fn favored_side(seeker: Mother) -> F32 {
  if seeker.id() % 2 == 0 { 1 } else { -1 }
}
