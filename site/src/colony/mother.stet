// A mother who has come in from the sea. seeking.stet has how she finds her pup, and nursing.stet
// has what they do then.
import shading { Vec2, vec2 }
import ../rules/family { Family }
import ../rules/search { Search }
import ./beach
import ./body { Body, Gait }
import ./guidance { Guidance }
import ./pups { Pups }

pub const walk = Gait { speed: 1.7, turning: 2.6 }
const swim = Gait { speed: 3.4, turning: 1.6 }

// In meters.
pub const middle_to_nose: F32 = 0.7

pub type Errand =
  | returning
  | calling
  | waiting
  | roaming(goal: Vec2)
  | approaching(pup: Family)
  | sniffing(pup: Family)
  | resting
  | nursing
  | napping
  | leaving

// `elapsed` counts the seconds of this errand, `held_up` those of them that she has spent against a
// sleeping bull, and `searched` those of this search. `legs` counts the times that she has moved on
// to call from somewhere else, and `setbacks` her failed searches. She has `guidance` only while
// the viewer guides her.
pub data Mother {
  search: Search,
  body: Body,
  meeting_place: Vec2,
  errand: Errand = :returning,
  elapsed: F32 = 0,
  held_up: F32 = 0,
  searched: F32 = 0,
  legs: Int = 0,
  setbacks: Int = 0,
  guidance: Guidance? = none,
}

// She begins where the open sea does.
pub fn Mother.new(id: Family, meeting_place: Vec2, from_x: F32) -> Mother {
  Mother {
    search: Search(id),
    body: Body { at: vec2(from_x, beach.open_sea), facing: vec2(0, -1) },
    meeting_place,
  }
}

pub fn Mother.id(self) -> Family { @search.mother }

pub fn Mother.nose(self) -> Vec2 { @body.ahead(middle_to_nose) }

pub fn Mother.is_with_pup(self) -> Bool { @errand is :nursing | :napping }

pub fn Mother.is_guided(self) -> Bool { @guidance is not none }

pub fn Mother.is_sniffing(self) -> Bool { @errand is :sniffing(_) }

pub fn Mother.is_searching(self) -> Bool {
  @errand is :calling | :waiting | :roaming(_) | :approaching(_) | :sniffing(_)
}

pub fn Mother.is_gone(self) -> Bool { @errand == :leaving and @body.at.y > beach.open_sea }

// She never goes up to a pup that she has rejected. She neither lies down with her pup nor goes
// back to sea until she knows it by smell. She sets off for their meeting place with her clock at
// zero, no answers and her pup yet to be smelled, and doesn't give up early. A World claims this of
// every mother.
pub spec fn Mother.heeds_her_nose(self) -> Bool {
  match @errand {
    :approaching(pup) | :sniffing(pup) => not @search.rejected.has(pup)
    :nursing | :napping | :leaving => @search.recognized == @id()
    :returning => @searched == 0 and @search.leads.is_empty() and @search.recognized is none
    :resting => @searched > 75 and @search.leads.is_empty()
    :calling | :waiting | :roaming(_) => true
  }
}

// She's the same mother as `was`, a step later. If a rest has just ended she has forgotten all of
// her rejections, and otherwise none of them.
pub spec fn Mother.remembers(self, was: Mother) -> Bool {
  @id() == was.id()
    and if was.errand == :resting and @errand != :resting {
      @search.rejected.is_empty()
    } else {
      every pup in was.search.rejected { @search.rejected.has(pup) }
    }
}

// The pup that the viewer has tapped, if she has yet to set off toward it.
pub spec fn Mother.tapped(self) -> Family? {
  if @guidance?.order is some(:sniff(pup)) { some(pup) } else { none }
}

// She's `was`, a step later. If she's guided, she goes up to a pup only by using up a tap on it,
// and one such walk leads to one sniff at most. She stays guided until she sets off for the sea.
pub spec fn Mother.obeys(self, was: Mother) -> Bool {
  if was.is_guided() {
    (@is_guided() or @errand == :leaving)
      and (@tapped() is none or @tapped() == was.tapped())
      and if @errand is :approaching(pup) | :sniffing(pup) {
        was.errand == @errand
          or was.errand == :approaching(pup)
          or (was.tapped() == pup and @tapped() is none)
      }
  } else {
    not @is_guided()
  }
}

// While she's with her pup she won't be dragged off the sand, where it couldn't follow.
pub fn Mother.push(edit self, by: Vec2) {
  if @is_with_pup() { @body.push_within(by, beach.on_sand) } else { @body.at += by }
}

// Whatever has pushed her, she stays on the beach or in the sea, and off the boulders.
pub fn Mother.keep_footing(edit self) {
  claim identical(self, Mother { ..old self, body: @body })

  x = @body.at.x.clamp(0.5, beach.size.x - 0.5)
  @body.at = beach.off_boulders(vec2(x, max(@body.at.y, beach.grass_line(x) + 0.5)), 0.3)
}

pub fn Mother.begin(edit self, errand: Errand) { (@errand, @elapsed, @held_up) = (errand, 0, 0) }

// Keeps a tap for her next step. Returns true if it was refused for being on a cross.
pub fn Mother.hear_tap(edit self, place: Vec2, young: Pups) -> Bool {
  claim identical(self, Mother { ..old self, guidance: @guidance })
  claim @is_guided() == (old self).is_guided()
  claim if result or not @is_searching() { identical(self, old self) }

  // A tap can only send her to a pup that wears a ring, and that's within 60 cm of it.
  claim if @tapped() is some(pup) and (old self).tapped() != pup {
    @search.leads.has(pup) and young.all[pup].body.is_within(0.6, place)
  }

  if not @is_guided() or not @is_searching() { return false }
  order = guidance.meaning_of_tap(place, @search, young)
  if order is :sniff(pup) and @search.rejected.has(pup) { return true }
  if edit @guidance is some(guide) { guide.order = order }
  false
}

// A guided mother stays guided, with no tap waiting and no calls behind her.
pub fn Mother.forget_tap_and_calls(edit self) {
  if @is_guided() { @guidance = Guidance {} }
}

// She goes back to the meeting place to call again, and still knows whom she has ruled out.
pub fn Mother.search_again(edit self) {
  @search.resume()
  @forget_tap_and_calls()
  (@searched, @legs) = (0, 0)
  @begin(:returning)
}

// This is the only place where she forgets the pups that she has rejected.
pub fn Mother.search_afresh(edit self) {
  @search = Search(@id())
  @search_again()
}

// A long way is never quite straight.
pub fn Mother.travel_to(edit self, goal: Vec2, seconds: F32) {
  weave = (goal - @body.at).perpendicular() * ((@body.stride * 0.6 + F32(@id())).sin() * 0.4)
  is_afloat = @body.at.y > beach.shoreline(@body.at.x)
  @body.walk_toward(goal + weave, if is_afloat { swim } else { walk }, seconds)
}
