// The marks that grown seals leave in the sand, which the wind slowly fills.
import shading { Vec2, smoothstep }
import ../rules/family { Family }
import ./beach
import ./body { Body }
import ./surf { Surge }

const mark_length: F32 = 0.3

// A mark of full depth lasts this long.
const lifetime_seconds: F32 = 45

// One short piece of a track. `depth` is from 0 to 1, and `width` is in meters.
pub data Mark { from: Vec2, to: Vec2, depth: F32, width: F32, mother: Family? }

pub type Tracks { pub readonly marks: List<Mark> = [] }

pub fn Tracks.new() -> Tracks { Tracks {} }

// Extends a seal's track, if it has gone far enough since its last mark. Wet sand is too firm to
// mark.
pub fn Tracks.extend(edit self, edit walker: Body, depth: F32, width: F32, mother: Family?) {
  from = walker.last_mark else walker.at
  if walker.last_mark is not none and walker.is_within(mark_length, from) { return }

  walker.last_mark = walker.at
  dryness = smoothstep(1, 3, beach.shoreline(walker.at.x) - walker.at.y)
  if from != walker.at and dryness > 0 {
    @marks.push(Mark { from, to: walker.at, depth: depth * dryness, width, mother })
  }
}

pub fn Tracks.weather(edit self, seconds: F32) {
  for edit mark in @marks { mark.depth -= seconds / lifetime_seconds }
  @marks.retain(mark => mark.depth > 0)
}

pub fn Tracks.wash(edit self, surge: Surge) { @marks.retain(mark => not surge.covers(mark.to)) }
