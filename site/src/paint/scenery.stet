// The boulders, and the tussock grass behind the beach.
import gpu
import graphics { RenderPass }
import math { tau }
import shading { Quad, Rgb, Rgba, Vec2, fract, noise, random, sin, smoothstep, srgb, vec2 }
import ../colony/beach { Boulder }
import ./light { Shot, speckle }

const stone: Rgb = srgb(0x555c70)
const lichen: Rgb = srgb(0x93a892)
const grass_root: Rgb = srgb(0x16302f)
const grass_tip: Rgb = srgb(0x86ad84)

data Tussock { at: Vec2, radius: F32 }

// The tussocks grow in rows behind the grass line, with this many to the length of the beach.
const columns = 60
const spacing: Vec2 = vec2(beach.size.x / columns, 1.3)

pub fn draw(edit pass: RenderPass, shot: Shot) {
  pass.draw_quads(
    gpu.Buffer.of(beach.boulders),
    :premultiplied,
    boulder => Quad.square(boulder.at, boulder.radius * 1.7),
    (pixel, boulder) => boulder_color(boulder, pixel.position_2d(), shot),
  )
  pass.draw_quads(
    gpu.Buffer.of(tussocks_in(shot)),
    :premultiplied,
    tussock => Quad.square(tussock.at, tussock.radius * 1.2),
    (pixel, tussock) => tussock.color_at(pixel.position_2d(), shot),
  )
}

// The grass carries on past the beach's edges, as far as the view looks.
fn tussocks_in(shot: Shot) -> List<Tussock> {
  (first, last) = (shot.view.top_left - 3, shot.view.top_left + shot.view.size + 3)
  var seen = List<Tussock>()
  for row in 0..((beach.lowest_grass - first.y) / spacing.y).to_int_clamped() {
    for column in (first.x / spacing.x).to_int_clamped()..=(last.x / spacing.x).to_int_clamped() {
      seen.push(Tussock.of(row, column))
    }
  }

  seen
}

fn Tussock.of(row: Int, column: Int) -> Tussock {
  k = row * columns + column.floor_mod(columns)
  x = (F32(column) + random(k)) * spacing.x
  inland = F32(row) * spacing.y + random(k + 500) * 1.1
  Tussock { at: vec2(x, beach.grass_line(x) - inland), radius: 0.75 + random(k + 900) * 0.6 }
}

// A boulder is a low cap with flat faces chipped from it. The lowest face at a point is its
// surface.
fn boulder_color(boulder: Boulder, at: Vec2, shot: Shot) -> Rgba {
  offset = (at - boulder.at) / boulder.radius + (noise(at * 3) - 0.5) * 0.07
  var height = 0.62 + offset.x * 0.1, slope = vec2(-0.1, 0)
  for face in 0..14 {
    luck = speckle(boulder.at * 9 + F32(face))
    outward = shading.direction(F32(face) * 2.4 + boulder.at.x)
    steepness = 0.6 + luck * luck * 2.2
    level = (1.08 - luck * 0.2 - offset.dot(outward)) * steepness
    if level < height { (height, slope) = (level, outward * (0.4 + luck * 0.5)) }
  }

  crust = smoothstep(0.55, 0.62, noise(at * 1.8) * 0.6 + noise(at * 11) * 0.4)
    * smoothstep(0.2, 0.5, height)
  color = stone.mix(lichen, crust * 0.6) * light.falling_on(light.dome(slope))
    * (0.85 + noise(at * 17) * 0.3)
  shade = smoothstep(1.15, 0.85, (offset - light.shadow_shift * 0.45).length()) * 0.55
  (light.shadow.opaque() * shade).mix(color.opaque(), shot.coverage(-height * boulder.radius / 2))
}

// Three rings of blades, each shorter and paler than the one beneath, whose tips bend in the wind.
fn Tussock.color_at(self, at: Vec2, shot: Shot) -> Rgba {
  still = (at - @at) / @radius
  gust = sin(shot.time * 1.3 - @at.x * 0.35 + @at.y) * 0.07 + 0.06
  offset = still - vec2(gust, 0) * still.length_squared()
  (reach, turn) = (offset.length(), offset.y.atan2(offset.x) / tau)
  var color = light.shadow.opaque() * (smoothstep(1.1, 0.4, still.length()) * 0.6)
  for ring in 0..3 {
    blade = fract(turn + F32(ring) * 0.37 + reach * 0.03 * (F32(ring) - 1)) * 26
    luck = speckle(vec2(blade, @at.x * 50 + F32(ring)))
    length = (1 - F32(ring) * 0.22) * (0.6 + luck * 0.4)
    edge = ((fract(blade) - 0.5).abs() - (1 - reach / length) * 0.8) * reach * @radius * tau / 26
    green =
      grass_root.mix(grass_tip, min(reach / length, 1) * (0.25 + F32(ring) * 0.2 + luck * 0.3))
    color = color.mix(green.opaque(), shot.coverage(edge) * smoothstep(1.05, 0.9, reach / length))
  }

  color
}
