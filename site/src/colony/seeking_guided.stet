// How a mother searches while the viewer guides her.
part of seeking

fn search_guided(edit seeker: Mother, edit young: Pups, supply: Milk, seconds: F32) {
  claim if (old seeker).heeds_her_nose() { seeker.heeds_her_nose() }

  // A tap replaces a walk at once, but has to wait for a call or a sniff to end.
  if seeker.errand is :waiting | :roaming(_) | :approaching(_) { heed_guide(edit seeker) }

  match seeker.errand {
    :returning => {
      go_to_meeting_place(edit seeker, seconds)
      if is_at_meeting_place(seeker) { call_afresh(edit seeker, edit young, supply) }
    }
    :calling => {
      seeker.body.halt(seconds)
      if seeker.elapsed > call_seconds { wait_for_guide(edit seeker) }
    }
    :waiting => seeker.body.halt(seconds)
    // She goes straight there, and stops with her nose at the place that was tapped.
    :roaming(goal) => {
      seeker.body.walk_toward(goal, lope, seconds)
      if seeker.body.is_within(mother.middle_to_nose, goal) or seeker.elapsed > walk_seconds {
        call_afresh(edit seeker, edit young, supply)
      }
    }
    // If she gives up, the pup keeps its ring, so that the viewer can send her after it again.
    :approaching(pup) => {
      approach(edit seeker, edit young, pup, seconds)
      if not seeker.is_sniffing() and seeker.elapsed > walk_seconds { wait_for_guide(edit seeker) }
    }
    :sniffing(pup) => {
      lean_in(edit seeker, young.all[pup], seconds)
      if seeker.elapsed > sniff_seconds {
        judge(edit seeker, edit young, pup)
        if not seeker.is_with_pup() { wait_for_guide(edit seeker) }
      }
    }
    :resting => rest(edit seeker, seconds)
    :nursing | :napping | :leaving => {}
  }
}

// The viewer chooses among the answers to her latest call alone.
fn call_afresh(edit seeker: Mother, edit young: Pups, supply: Milk) {
  nose = seeker.nose()
  if edit seeker.guidance is some(guide) { guide.calls.push(nose) }
  seeker.search.drop_leads()
  call(edit seeker, edit young, supply)
}

// A tap may be waiting its turn already.
fn wait_for_guide(edit seeker: Mother) {
  seeker.begin(:waiting)
  heed_guide(edit seeker)
}

// She rests as soon as her time is up, and until then acts on the last tap. That may have been on
// the very pup that she has just ruled out.
fn heed_guide(edit seeker: Mother) {
  if seeker.searched > search_seconds {
    seeker.search.drop_leads()
    seeker.forget_tap_and_calls()
    return seeker.begin(:resting)
  }

  edit guide = seeker.guidance else return
  match guide.order.take() {
    some(:sniff(pup)) if not seeker.search.rejected.has(pup) => seeker.begin(:approaching(pup))
    some(:call_from(place)) => seeker.begin(:roaming(place))
    else => {}
  }
}
