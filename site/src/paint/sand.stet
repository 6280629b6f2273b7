// The dry land: rippled gray sand, with pebbles, and moss along the top.
import shading { Rgb, Vec2, fract, noise, rgb, sin, smoothstep, srgb, vec2 }
import ../colony/beach
import ./light { Shot, speckle }

const pale_sand: Rgb = srgb(0x8f96ab)
const dark_sand: Rgb = srgb(0x737c99)
const moss: Rgb = srgb(0x27433f)

// Wet sand is dry sand times this.
pub const wet_tint: Rgb = rgb(0.45, 0.54, 0.66)

pub fn color_at(at: Vec2, shot: Shot) -> Rgb {
  drift = noise(at * 0.25)
  ground = pale_sand.mix(dark_sand, drift * 0.6 + beach.shelter(at) * 0.4) * relief(at, shot)
  dampness = smoothstep(3.4, 1, beach.shoreline(at.x) - at.y + drift)
  mossiness = smoothstep(0.9, -0.2, at.y - beach.grass_line(at.x) + noise(at * 2.2) * 0.7)
  stony = with_pebbles(ground, at, shot)
  stony.mix(stony * wet_tint, dampness).mix(moss * (0.6 + drift), mossiness)
}

// The wind's ripples and the grain, which fades out before it's small enough to shimmer.
pub fn relief(at: Vec2, shot: Shot) -> F32 {
  ripple = sin(at.y * 13 + at.x * 5 + noise(at * 0.8) * 11) * smoothstep(0.7, 0.2, noise(at * 0.25))
  grain = (noise(at * 34) - 0.5) * smoothstep(0.06, 0.015, shot.pixel)
  1 + ripple * 0.05 + grain * 0.16
}

// Each square of a grid may have one pebble. Most lie along the line of the highest tide.
fn with_pebbles(ground: Rgb, at: Vec2, shot: Shot) -> Rgb {
  cell = at * 3.5
  middle = (cell.map(x => x.floor()) + 0.5) / 3.5
  plenty = 0.025 + smoothstep(1.2, 0, (beach.shoreline(middle.x) - middle.y - 3).abs()) * 0.4
  if speckle(cell) > plenty { return ground }

  luck = speckle(cell + 77)
  radius = 0.1 + luck * 0.16
  offset = cell.map(fract) - 0.3 - vec2(fract(luck * 31), fract(luck * 57)) * 0.4
  stone = ground * light.falling_on(light.dome(offset / radius)) * (0.45 + fract(luck * 13))
  ground.mix(stone, shot.coverage((offset.length() - radius) / 3.5))
}
