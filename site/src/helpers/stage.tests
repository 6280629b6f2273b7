// A calm beach with one mother, where each pup stays where it's put.
import shading { Vec2, vec2 }
import ../colony/beach
import ../colony/mother { Errand, Mother }
import ../colony/world { World, step_seconds }
import ../rules/family { Family, family_count }
import ../rules/voice
import ../story { Story }

pub const seeker: Family = 505
pub const home: Vec2 = vec2(38, 22)
pub const far_off: Vec2 = vec2(2, 10)

// The `strangers` sound like her own pup. `visited` gains a pup each time that she sets off toward
// it.
pub data Stage { colony: World, strangers: List<Family>, visited: List<Family> = [] }

// This many strangers lie in a row from their meeting place, and her own pup lies beyond them.
pub fn Stage.new(in_the_way: Int, is_guided: Bool = false) -> Stage {
  strangers = List
    .filled_by(family_count, id => Family(id))
    .filter(id => id != seeker and voice.answers(id, seeker, false))
  var stage = Stage { colony: world.calm_beach(seeker), strangers }
  for id in 0..family_count {
    stage.put(id, beach.on_sand(vec2(1 + F32(id % 40) / 2, 8 + F32(id / 40) / 3)))
  }

  for k in 0..in_the_way { stage.put(strangers[k], home - vec2(0, 0.8 + F32(k) * 0.3)) }
  stage.put(seeker, home - vec2(0, 2.8))
  world.pups_to_place(edit stage.colony).all[seeker].meeting_place = home
  if is_guided { stage.colony.guide_next() }
  stage.step()
  stage
}

// A fresh stage with another guided mother, for a viewer who has the score of this one.
pub fn Stage.again(self, in_the_way: Int) -> Stage {
  var next = Stage(in_the_way)
  world.start_another_game(edit next.colony, seeker, @colony.score)
  next.step()
  next
}

pub fn Stage.her(self) -> read Mother { @colony.mothers.ashore[0] }

pub fn Stage.card(self) -> Story { Story.of(@colony, seeker) }

pub fn Stage.put(edit self, pup: Family, at: Vec2) {
  world.pups_to_place(edit @colony).all[pup].body.at = at
}

// Whatever she loses in a step, her pup gains in the same one.
pub fn Stage.step(edit self) {
  for edit one in world.pups_to_place(edit @colony).all {
    if one.is_with_mother() { one.stillness = 0 } else { one.hold_still(1) }
  }

  (before, errand) = (@card(), @colony.mothers.find(seeker)?.errand)
  @colony.step(step_seconds)
  lost = before.load - @card().load
  if lost > 0 { expect @card().belly - before.belly == lost }
  if @colony.mothers.find(seeker)?.errand is some(:approaching(pup))
      and errand != some(:approaching(pup)) {
    @visited.push(pup)
  }
}

// This takes at least one step.
pub fn Stage.run_until(edit self, has_happened: fn(Stage) -> Bool) {
  for _ in 0..200 * 60 {
    @step()
    if has_happened(self) { return }
  }

  panic("it never happened")
}

pub fn Stage.run_to(edit self, errand: Errand) { @run_until(now => now.her().errand == errand) }

pub fn Stage.run_for(edit self, seconds: F64) {
  end = @colony.time + seconds
  @run_until(now => now.colony.time >= end)
}

pub fn Stage.part_them(edit self, pup_at: Vec2) {
  @put(seeker, pup_at)
  @visited.clear()
  @run_until(now => not now.her().is_with_pup())
}

// Returns whether the tap was refused, for being on a cross.
pub fn Stage.tap_pup(edit self, pup: Family) -> Bool {
  @colony.steer(@colony.pups.all[pup].body.at)
}

// These two send a guided mother to a pup.
pub fn Stage.begin_sniffing(edit self, pup: Family) {
  expect not @tap_pup(pup)
  @run_to(:sniffing(pup))
}

pub fn Stage.sniff(edit self, pup: Family) {
  @begin_sniffing(pup)
  @run_until(now => not now.her().is_sniffing())
}
