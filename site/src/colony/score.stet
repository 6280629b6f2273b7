// How well the viewer has guided.
import ../rules/family { Family }
import ./mother { Mother }

pub data Result { seconds: Int, strangers: Int }

// The guiding of one mother. `called_at` is the colony's time at her first call. `strangers` counts
// the sniffs that have ruled a pup out, and `remembered` those that no rest has made her forget.
pub data Attempt {
  mother: Family,
  called_at: F64? = none,
  strangers: Int = 0,
  remembered: Int = 0,
  result: Result? = none,
}

// The `attempt` lasts until she's handed back, even once she has set off for the sea.
pub type Score { pub readonly attempt: Attempt? = none, pub readonly best_seconds: Int? = none }
  // The best time is never worse than the result beside it, and never gets worse.
  claim if @attempt?.result is some(found) { @best_seconds is some(best) and best <= found.seconds }
  claim every method {
    if old @best_seconds is some(was) { @best_seconds is some(best) and best <= was }
  }

pub fn Score.new() -> Score { Score {} }

pub fn Score.start_over(edit self, guided: Family?) {
  claim @best_seconds == old @best_seconds and @attempt?.result is none

  @attempt = guided.map(mother => Attempt { mother })
}

// Takes note of the guided mother, after a step that ended at `time`.
pub fn Score.watch(edit self, guided: Mother, time: F64) {
  // A result stands, and only a reunion earns one.
  claim if old @attempt?.result is not none { identical(self, old self) }
  claim if not guided.is_with_pup() {
    @attempt?.result == old @attempt?.result and @best_seconds == old @best_seconds
  }

  var now = copy (@attempt else return)
  if now.result is not none { return }
  if now.called_at is none and guided.errand == :calling { now.called_at = time }
  now.strangers += max(guided.search.rejected.size - now.remembered, 0)
  now.remembered = guided.search.rejected.size
  if guided.is_with_pup() and now.called_at is some(start) {
    seconds = (time - start).floor().to_int_clamped()
    now.result = Result { seconds, strangers: now.strangers }
    @best_seconds = min(@best_seconds else seconds, seconds)
  }

  @attempt = now
}
