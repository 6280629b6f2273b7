// Calls and answers, as rings. A ring's color is its pitch, and its dots and dashes are its rhythm.
import gpu
import graphics { RenderPass }
import math { tau }
import shading { Quad, Rgb, Rgba, Vec2, fract, smoothstep, srgb, vec2, white }
import ../colony/bull
import ../colony/pup
import ../colony/seeking
import ../colony/world { World }
import ../rules/family { Family }
import ../rules/voice { Voice, beat_count }
import ./light { Shot }

// From low to high. They're all cool, since the warm colors are kept for reunions.
const pitch_colors: [u32; voice.pitch_count] = [
  0xff9be8, 0xe6a3ff, 0xc4b0ff, 0xa3beff, 0x8ad4ff, 0x78e9ff, 0x74fbe9, 0x86ffc4, 0xa9ffa6,
  0xd2ff9c,
]

const pitch_light: List<Rgb> = pitch_colors.map(srgb)

// The rhythm goes around the ring `repeats` times, from `lead` beats before its right side.
data Ring {
  at: Vec2,
  radius: F32,
  thickness: F32,
  color: Rgba,
  rhythm: u32,
  repeats: F32,
  lead: F32 = 0,
}

pub fn draw(edit pass: RenderPass, colony: World, shot: Shot) {
  pass.draw_quads(
    gpu.Buffer.of(sounding(colony)),
    :alpha,
    ring => Quad.square(ring.at, ring.radius + ring.thickness * 4),
    (pixel, ring) => ring.color_at(pixel.position_2d(), shot),
  )
}

// The rings that a guided mother's answers wear. Each lies on a dark band, so that it's clear on
// anything, and the bands go first, so that none hides a neighbor's ring. `css_pixel` is
// in meters.
pub fn draw_worn(edit pass: RenderPass, colony: World, shot: Shot, css_pixel: F32) {
  rings = gpu.Buffer.of(worn(colony, css_pixel))
  pass.draw_quads(
    rings,
    :alpha,
    ring => Quad.square(ring.at, ring.radius + ring.thickness * 4),
    (pixel, ring) => {
      off_line = ((pixel.position_2d() - ring.at).length() - ring.radius).abs()
      light.shadow.with_alpha(shot.coverage(off_line - ring.thickness * 2.4) * 0.98)
    },
  )
  pass.draw_quads(
    rings,
    :alpha,
    ring => Quad.square(ring.at, ring.radius + ring.thickness * 4),
    (pixel, ring) => {
      ring.color.rgb().with_alpha(shot.coverage(ring.distance_to_beat(pixel.position_2d())))
    },
  )
}

// Like the crosses, these aren't marked while she lies with her pup.
fn wearers(colony: World) -> List<Family> {
  guided = colony.mothers.guided_ashore() else return []
  if guided.is_with_pup() { [] } else { guided.search.leads }
}

// As on the card, the middle of the first beat is at the right. In a close view the rings draw in
// around their pups, so that zooming untangles a huddle.
fn worn(colony: World, css_pixel: F32) -> List<Ring> {
  radius = (24 * css_pixel).clamp(0.28, 0.5)
  wearers(colony).map(id => Ring {
    at: colony.pups.all[id].body.at,
    radius,
    thickness: radius * 0.062,
    color: color_of(id).opaque(),
    rhythm: Voice.of(id).rhythm,
    repeats: 2,
    lead: 0.5,
  })
}

pub fn color_of(id: Family) -> Rgb { pitch_light[Voice.of(id).pitch] }

fn sounding(colony: World) -> List<Ring> {
  var rings = List<Ring>()
  still = wearers(colony)
  for id, one in colony.pups.all {
    if 0 < one.since_cry < pup.cry_seconds and not still.has(Family(id)) {
      rings.push(
        Ring.of(id, one.body.ahead(0.3), one.since_cry / pup.cry_seconds, 0.65, repeats: 2)
      )
    }
  }

  for one in colony.mothers.ashore {
    if one.errand == :calling {
      progress = one.elapsed / seeking.call_seconds
      rings.push(Ring.of(one.id(), one.nose(), progress, 1.9, repeats: 4))
      rings.push(Ring.of(one.id(), one.nose(), progress, 1.15, repeats: 2))
    }
  }

  for one in colony.bulls {
    if one.since_bellow < bull.bellow_seconds {
      rings.push(Ring.of_bellow(one.body.ahead(1.7), one.since_bellow / bull.bellow_seconds))
    }

    if one.goal is some(goal) { rings.push(Ring.of_bellow(goal, 0.1)) }
  }

  rings
}

// A small one also marks the place that he's making for.
fn Ring.of_bellow(at: Vec2, progress: F32) -> Ring {
  color = white.with_alpha(smoothstep(1, 0.2, progress) * 0.8)
  Ring {
    at,
    radius: 4 * spread(progress),
    thickness: 0.05 + progress * 0.1,
    color,
    rhythm: 0xff,
    repeats: 1,
  }
}

// A ring springs out, and then slows as `progress` nears 1.
fn spread(progress: F32) -> F32 { 1 - (1 - progress).powi(2) }

fn Ring.of(id: Family, at: Vec2, progress: F32, widest: F32, repeats: F32) -> Ring {
  radius = widest * spread(progress)
  color = color_of(id).with_alpha(smoothstep(1, 0.6, progress))
  Ring {
    at,
    radius,
    thickness: 0.02 + radius * 0.05 / repeats,
    color,
    rhythm: Voice.of(id).rhythm,
    repeats,
  }
}

fn Ring.color_at(self, at: Vec2, shot: Shot) -> Rgba? {
  if ((at - @at).length() - @radius).abs() > @thickness * 4 { return none }

  distance = @distance_to_beat(at)
  halo = smoothstep(@thickness * 3, -@thickness, distance) * 0.25
  @color.rgb().with_alpha(@color.a * max(shot.coverage(distance), halo))
}

// The distance to the nearest dot or dash, which is negative inside it.
fn Ring.distance_to_beat(self, at: Vec2) -> F32 {
  offset = at - @at
  beat = fract(offset.y.atan2(offset.x) / tau * @repeats + @lead / beat_count) * beat_count
  is_long = (@rhythm >> beat.to_int_clamped(0, beat_count - 1)) & 1 == 1
  beat_length = @radius * tau / (@repeats * beat_count)
  past_end = max((fract(beat) - 0.5).abs() - (if is_long { 0.27 } else { 0 }), 0) * beat_length
  vec2(past_end, offset.length() - @radius).length() - @thickness
}
