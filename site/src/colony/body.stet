// How any seal gets about.
import math { tau }
import random { Rng }
import shading { Vec2, direction }

// `facing` has a length of 1. `stride` counts the meters that it has walked, which set its gait,
// and `bend` is how far it's curled to its right, from -1 to 1. Its track ends at `last_mark`.
pub data Body {
  at: Vec2,
  facing: Vec2,
  speed: F32 = 0,
  stride: F32 = 0,
  bend: F32 = 0,
  last_mark: Vec2? = none,
}

// `speed` is in meters a second, and `turning` in radians a second.
pub data Gait { speed: F32, turning: F32 }

// A seal can only go where it faces, and turns slowly, which is why its path has loops. It slows
// down for a goal that's inside its turning circle, or it would go around that forever.
pub fn Body.walk_toward(edit self, goal: Vec2, gait: Gait, seconds: F32) {
  way = goal - @at
  @turn_toward(way, gait.turning, seconds)
  @glide(min(gait.speed, way.length() * gait.turning * 0.6), seconds)
}

pub fn Body.turn_toward(edit self, way: Vec2, turning: F32, seconds: F32) {
  effort = (@facing.cross(way).atan2(@facing.dot(way)) * 2).clamp(-1, 1)
  @turn(effort * turning * seconds)
  @bend += (effort * 0.7 - @bend) * seconds * 4
}

pub fn Body.turn(edit self, angle: F32) {
  @facing = @facing.rotate(direction(angle)).normalize_or_zero()
}

pub fn Body.halt(edit self, seconds: F32) {
  if @speed < 0.01 { @speed = 0 } else { @glide(0, seconds) }
}

fn Body.glide(edit self, wanted_speed: F32, seconds: F32) {
  @speed += (wanted_speed - @speed) * min(seconds * 7, 1)
  @at += @facing * (@speed * seconds)
  @stride += @speed * seconds
}

// `confine` gives the nearest place that's in bounds. A seal that's out of bounds already is pushed
// no farther out, and isn't snapped back.
pub fn Body.push_within(edit self, by: Vec2, confine: fn(Vec2) -> Vec2) {
  @at = confine(@at + by) + (@at - confine(@at))
}

pub fn Body.ahead(self, distance: F32) -> Vec2 { @at + @facing * distance }

pub fn Body.is_within(self, distance: F32, place: Vec2) -> Bool {
  // This is called more than anything else, and is quicker without a vector.
  (across, down) = (place.x - @at.x, place.y - @at.y)
  across * across + down * down < distance * distance
}

// The shortest move that would take it out of a circle that it's in.
pub fn Body.overlap(self, center: Vec2, radius: F32) -> Vec2 {
  away = @at - center
  away.normalize_or_zero() * (radius - away.length())
}

pub fn between(edit rng: Rng, low: F32, high: F32) -> F32 { low + F32(rng.float()) * (high - low) }

pub fn any_direction(edit rng: Rng) -> Vec2 { direction(between(edit rng, 0, tau)) }
