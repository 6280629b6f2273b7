// The lie of the land, in meters. The grass is at the top, and y runs down to the sea.
import shading { Vec2, cos, noise, sin, smoothstep, vec2 }

import ../rules/family { Spot }

pub const size: Vec2 = vec2(72, 46)

// Mothers come and go this many meters past the beach's bottom edge, where the open sea begins.
pub const offing: F32 = 1
pub const open_sea: F32 = size.y + offing

pub data Boulder { at: Vec2, radius: F32 }

// They stand far enough apart that no seal can be wedged between two.
pub const boulders: [Boulder; _] = [
  Boulder { at: vec2(9, 14), radius: 1.5 },
  Boulder { at: vec2(21.5, 27.5), radius: 1.1 },
  Boulder { at: vec2(30, 11), radius: 1.3 },
  Boulder { at: vec2(49, 21), radius: 1.4 },
  Boulder { at: vec2(63, 12.5), radius: 1.1 },
  Boulder { at: vec2(60, 38.5), radius: 1.7 },
  Boulder { at: vec2(12, 40), radius: 1.4 },
]

// The y at which the sand meets a calm sea.
pub fn shoreline(x: F32) -> F32 { 34.5 + cos(x * 0.087) * 1.6 + sin(x * 0.31) * 0.45 }

// The grass line strays from its mean by a long sweep and a short ripple.
const grass_mean: F32 = 4.4
const grass_sweep: F32 = 1.3
const grass_ripple: F32 = 0.6

// The y at which the sand meets the grass.
pub fn grass_line(x: F32) -> F32 {
  grass_mean + cos(x * 0.087) * grass_sweep + sin(x * 0.4 + 1) * grass_ripple
}

// The grass line is never below this.
pub const lowest_grass: F32 = grass_mean + grass_sweep + grass_ripple

// The nearest place, more or less, that's on dry sand and clear of the boulders.
pub fn on_sand(at: Vec2) -> Vec2 {
  x = at.x.clamp(0.8, size.x - 0.8)
  off_boulders(vec2(x, min(max(at.y, grass_line(x) + 0.8), shoreline(x) - 1.4)), 0.25)
}

pub fn off_boulders(at: Vec2, margin: F32) -> Vec2 {
  for boulder in boulders {
    (away, clearance) = (at - boulder.at, boulder.radius + margin)
    if away.length_squared() < clearance * clearance {
      return boulder.at + (away.normalize() else vec2(0, 1)) * clearance
    }
  }

  at
}

// How much pups like a place, from 0 to 1. They gather in the hollows, which leaves lanes between.
pub fn shelter(at: Vec2) -> F32 {
  dryness = smoothstep(1, 4, shoreline(at.x) - at.y)
  smoothstep(0.36, 0.62, noise(at.rotate(vec2(0.8, 0.6)) * 0.5 + 40)) * dryness
}

// A place as the rules see it.
pub fn spot(at: Vec2) -> Spot { Spot { x: centimeters(at.x), y: centimeters(at.y) } }

fn centimeters(meters: F32) -> i16 { i16((meters * 100).round().to_int_clamped(-32768, 32767)) }
