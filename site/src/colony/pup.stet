// One pup. It mostly dozes, and now and then toddles off to a better bed.
import random { Rng }
import shading { Vec2 }
import ./beach
import ./body { Body, Gait, any_direction, between }

const toddle = Gait { speed: 0.7, turning: 4 }
const scamper = Gait { speed: 2.3, turning: 8 }

// A pup is content this many meters from where it last met its mother. If it's carried farther, it
// works its way back.
pub const roaming_range: F32 = 7

pub const cry_seconds: F32 = 1.3

pub type Mood =
  | dozing
  | going(goal: Vec2, gait: Gait)
  | watching(place: Vec2)
  | snuggling(flank: Vec2, teat: Vec2)

// The mood lasts for `patience` more seconds. `jostle` is the speed that its neighbors give it.
// `since_cry` is negative while a call is still on its way to the pup. It holds still to be sniffed
// for `stillness` more seconds.
pub data Pup {
  body: Body,
  meeting_place: Vec2,
  mood: Mood = :dozing,
  patience: F32,
  jostle: Vec2 = Vec2.zero(),
  since_cry: F32 = cry_seconds,
  stillness: F32 = 0,
}

pub fn Pup.new(at: Vec2, edit rng: Rng) -> Pup {
  Pup {
    body: Body { at, facing: any_direction(edit rng), bend: between(edit rng, -1, 1) },
    meeting_place: beach.on_sand(
      at + any_direction(edit rng) * between(edit rng, 3, roaming_range)
    ),
    patience: between(edit rng, 0, 70),
  }
}

pub fn Pup.step(edit self, edit rng: Rng, seconds: F32) {
  @patience -= seconds
  @since_cry += seconds
  if @is_holding_still() {
    @stillness -= seconds
    if @mood is :watching(place) { @body.turn_toward(place - @body.at, toddle.turning, seconds) }
    return
  }

  match @mood {
    :dozing => {
      @body.halt(seconds)
      if @patience < 0 { @head_for(@choose_bed(edit rng), 6) }
    }
    :going(goal, gait) => {
      @body.walk_toward(goal, gait, seconds)
      if @patience < 0 or @body.is_within(0.2, goal) { @doze(edit rng) }
    }
    :watching(place) => {
      @body.halt(seconds)
      @body.turn_toward(place - @body.at, toddle.turning, seconds)
      if @patience < 0 { @doze(edit rng) }
    }
    :snuggling(flank, teat) if @body.is_within(0.15, flank) => {
      @body.halt(seconds)
      @body.turn_toward(teat - @body.at, toddle.turning, seconds)
    }
    :snuggling(flank, _) => @body.walk_toward(flank, toddle, seconds)
  }

  if @body.speed > 0 or @jostle.length_squared() > 0 { @push(@jostle * seconds) }
}

// It cries back, and hurries part of the way to whoever called.
pub fn Pup.answer(edit self, caller_at: Vec2, delay: F32) {
  if @since_cry >= cry_seconds { @since_cry = -delay }
  if @is_free() { @head_for(@body.at.mix(caller_at, 0.35), 3) }
}

// It has caught its mother's voice from far off, and sets out for the place that they both know.
pub fn Pup.start_home(edit self) {
  if @is_free() { @head_for(@meeting_place, 15) }
}

fn Pup.is_free(self) -> Bool { @mood is :dozing | :going(_, _) and not @is_fleeing() }

pub fn Pup.watch(edit self, place: Vec2, seconds: F32) {
  (@mood, @patience) = (:watching(place), seconds)
}

// Whatever its mood, it stays on the spot, unless a wave carries it off or it bolts from a bull.
pub fn Pup.hold_still(edit self, seconds: F32) { (@stillness, @body.speed) = (seconds, 0) }

pub fn Pup.is_holding_still(self) -> Bool { @stillness > 0 }

pub fn Pup.snuggle(edit self, flank: Vec2, teat: Vec2) {
  if not @is_fleeing() { @mood = :snuggling(flank, teat) }
}

pub fn Pup.is_with_mother(self) -> Bool { @mood is :snuggling(_, _) }

pub fn Pup.push(edit self, by: Vec2) { @body.at = beach.on_sand(@body.at + by) }

pub fn Pup.shy_from(edit self, place: Vec2) {
  if @is_with_mother() { return }
  @head_for(@body.at + (@body.at - place).normalize_or_zero() * 1.2, 3)
}

// It bolts in roughly the other direction, unless it's bolting already.
pub fn Pup.flee_from(edit self, danger: Vec2, edit rng: Rng) {
  @stillness = 0
  if @is_fleeing() { return }

  way = (@body.at - danger).normalize_or_zero() + any_direction(edit rng) * 0.7
  (@mood, @patience) = (:going(beach.on_sand(@body.at + way * between(edit rng, 2, 5)), scamper), 3)
}

pub fn Pup.is_fleeing(self) -> Bool { @mood is :going(_, gait) and gait == scamper }

fn Pup.head_for(edit self, goal: Vec2, patience: F32) {
  (@mood, @patience) = (:going(goal, toddle), patience)
}

fn Pup.doze(edit self, edit rng: Rng) {
  @mood = :dozing
  @patience = if @is_lost() { between(edit rng, 5, 20) } else { between(edit rng, 10, 120) }
}

fn Pup.is_lost(self) -> Bool { not @body.is_within(roaming_range + 2, @meeting_place) }

fn Pup.choose_bed(self, edit rng: Rng) -> Vec2 {
  homeward = @body.at + (@meeting_place - @body.at).normalize_or_zero() * 4
  var best = if @is_lost() { homeward } else { @body.ahead(0.5) }
  for _ in 0..4 {
    bed = beach.on_sand(@body.at + any_direction(edit rng) * between(edit rng, 0.5, 3))
    if @liking_for(bed) > @liking_for(best) { best = bed }
  }

  best
}

fn Pup.liking_for(self, bed: Vec2) -> F32 {
  beach.shelter(bed) - max((bed - @meeting_place).length() - roaming_range, 0) * 0.6
}
