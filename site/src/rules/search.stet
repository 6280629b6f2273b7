// What a mother has learned since she landed or last rested. Other modules can't write a Search's
// fields, so the only way for her to recognize a pup is to sniff it.
import ./family { Family, Spot, are_close }

pub type Verdict = hers | stranger | too_far | already_rejected

// `leads` are the pups that have answered her, and that she has yet to check.
pub type Search {
  pub readonly mother: Family,
  pub readonly leads: List<Family> = [],
  pub readonly rejected: List<Family> = [],
  pub readonly recognized: Family? = none,
}
  // She never adopts a stranger, and never turns her own pup away.
  claim @recognized is none or @recognized == @mother
  claim not @rejected.has(@mother)
  // No pup is rejected twice, or is still worth a visit once it has been rejected.
  claim every later in 0..@rejected.size {
    every earlier in 0..later { @rejected[earlier] != @rejected[later] }
  }
  claim every pup in @leads { not @rejected.has(pup) }
  // For as long as a search lasts, it's the same mother's, and she forgets no rejection.
  claim every method {
    @mother == old @mother and (every pup in old @rejected { @rejected.has(pup) })
  }
  // Once she knows her pup, only a parting makes her doubt it.
  claim every method except [resume] { old @recognized is none or @recognized == old @recognized }

pub fn Search.new(mother: Family) -> Search {
  claim result.mother == mother and result.recognized is none
  claim result.leads.is_empty() and result.rejected.is_empty()

  Search { mother }
}

// She has been parted from her pup. The old answers are no guide to where anyone is now.
pub fn Search.resume(edit self) {
  claim @rejected == old @rejected and @leads.is_empty() and @recognized is none

  (@leads, @recognized) = ([], none)
}

// A pup has answered her call.
pub fn Search.hear(edit self, pup: Family) {
  spec is_news = not old @rejected.has(pup) and not old @leads.has(pup)
  claim if is_news { @leads == old @leads + [pup] } else { @leads == old @leads }
  claim @rejected == old @rejected and @recognized == old @recognized

  if not @rejected.has(pup) and not @leads.has(pup) { @leads.push(pup) }
}

// She has lost track of a pup that answered. It's a lead again if it answers again.
pub fn Search.drop_lead(edit self, pup: Family) {
  claim @leads == (old @leads).filter(lead => lead != pup)
  claim @rejected == old @rejected and @recognized == old @recognized

  @leads = @leads.filter(lead => lead != pup)
}

// She lets go of all the answers so far. Each is a lead again if it answers again.
pub fn Search.drop_leads(edit self) {
  claim @leads.is_empty() and @rejected == old @rejected and @recognized == old @recognized

  @leads = []
}

// Checks a pup by smell, unless she has rejected it already or it's out of range.
pub fn Search.sniff(edit self, pup: Family, nose: Spot, pup_at: Spot) -> Verdict {
  spec is_checked = are_close(nose, pup_at) and not old @rejected.has(pup)
  claim (result == :already_rejected) == old @rejected.has(pup)
  claim (result == :hers) == (is_checked and pup == @mother)
  claim (result == :stranger) == (is_checked and pup != @mother)
  claim if result == :hers { @recognized == pup } else { @recognized == old @recognized }
  claim if result == :stranger {
    @rejected == old @rejected + [pup]
  } else {
    @rejected == old @rejected
  }

  claim if is_checked {
    @leads == (old @leads).filter(lead => lead != pup)
  } else {
    @leads == old @leads
  }

  // Whatever came before, a pup that reaches its mother's nose is known.
  claim if pup == @mother and are_close(nose, pup_at) { result == :hers }

  // Sniffing a stranger never makes her forget that her own pup answered.
  claim if pup != @mother and old @leads.has(@mother) { @leads.has(@mother) }

  if @rejected.has(pup) { return :already_rejected }
  if not are_close(nose, pup_at) { return :too_far }
  @drop_lead(pup)
  if pup == @mother {
    @recognized = pup
    return :hers
  }

  @rejected.push(pup)
  :stranger
}
