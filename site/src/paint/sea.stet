// The sea, and the small waves that lap at the sand.
import shading { Rgb, Vec2, exp, fract, noise, rgb, saturate, sin, smoothstep, srgb, vec2 }
import ../colony/beach
import ./light { Shot }

pub const shallows: Rgb = srgb(0x3f9fa6)
pub const foam: Rgb = srgb(0xe6f3f7)
const deeps: Rgb = srgb(0x0d3557)

// Lays the sea over the ground's color.
pub fn cover(ground: Rgb, at: Vec2, shot: Shot) -> Rgb {
  offshore = at.y - beach.shoreline(at.x)
  if offshore < -1.5 { return ground }

  lap = sin(shot.time * 0.8 + at.x * 0.16) * 0.45 + noise(vec2(at.x * 0.6, shot.time * 0.25)) * 0.7
  depth = max(offshore + lap, 0)
  drifting = vec2(at.x, at.y + lap * exp(-depth * 0.3))
  water = (ground * rgb(0.75, 1, 1))
    .mix(shallows, 1 - exp(-depth * 0.7))
    .mix(deeps, smoothstep(0.3, 8, depth))
  crest = swell(at, offshore, shot.time)
  froth = exp(-depth * 0.9) * 0.9 + crest * smoothstep(7, 1.5, depth) * 0.55
  lit = water * (0.85 + crest * 0.4 + chop(at, shot.time) * 0.5)
  ground.mix(lit.mix(foam, lace(drifting, froth, shot.time)), shot.coverage(-offshore - lap))
}

// Long waves that roll toward the shore, steep in front and gentle behind.
fn swell(at: Vec2, offshore: F32, time: F32) -> F32 {
  phase = fract(offshore * 0.2 + time * 0.127 + noise(at * 0.17) * 0.55)
  smoothstep(0, 0.07, phase) * (1 - phase).powi(4)
}

// Thin lines of sky, caught by the small waves.
fn chop(at: Vec2, time: F32) -> F32 {
  crossing = noise(at * vec2(0.9, 2.2) + time * 0.3) * noise(at * vec2(1.7, 3.6) - time * 0.37)
  smoothstep(0.3, 0.75, crossing)
}

// A net of foam, from 0 to 1. Its holes close up as `froth` nears 1.
pub fn lace(at: Vec2, froth: F32, time: F32) -> F32 {
  if froth < 0.03 { return 0 }

  bent = at + vec2(noise(at * 1.1 + time * 0.2), noise(at * 1.1 + 9 - time * 0.2)) * 0.6
  hole = min(bubbles(bent * 1.1), bubbles(bent * 3.4) * 0.6 + 0.13)
  thickness = froth * froth * 0.55
  smoothstep(thickness + 0.05, thickness - 0.05, hole) * saturate(froth * 1.5) * 0.95
}

// How far inside a bubble a point is. Each square of a grid has one bubble, pressed against the
// rest.
fn bubbles(at: Vec2) -> F32 {
  var nearest: F32 = 9, second: F32 = 9
  for row in -1..=1 {
    for column in -1..=1 {
      square = at.map(x => x.floor()) + vec2(F32(column), F32(row))
      luck = light.speckle(square)
      distance = (square + vec2(luck, fract(luck * 37)) - at).length()
      (nearest, second) = (min(nearest, distance), min(second, max(nearest, distance)))
    }
  }

  (second - nearest) * 0.8 - nearest * nearest * 0.16 + 0.03
}
