// A track is the pale furrow of a dragged belly, between the dents of two flippers.
import gpu
import graphics { RenderPass }
import shading { Quad, Rgb, Rgba, Vec2, smoothstep, srgb, vec2 }
import ../colony/tracks { Mark }
import ../rules/family { Family }
import ./light { Shot }
import ./rings

const turned_sand: Rgb = srgb(0xd3d8e6)

data Furrow { quad: Quad, color: Rgba }

pub fn draw(edit pass: RenderPass, marks: [Mark], followed: Family?, shot: Shot) {
  var seen = List<Furrow>()
  for mark in marks {
    if shot.shows(mark.to, 1) { seen.push(Furrow.of(mark, followed)) }
  }

  pass.draw_quads(
    gpu.Buffer.of(seen),
    :premultiplied,
    furrow => furrow.quad,
    (pixel, furrow) => furrow.color_at(pixel.uv * 2 - 1),
  )
}

// The followed mother's track takes the color of her voice.
fn Furrow.of(mark: Mark, followed: Family?) -> Furrow {
  color = if followed is some(id) and mark.mother == id {
    rings.color_of(id).with_alpha(mark.depth.sqrt() * 0.9)
  } else {
    turned_sand.with_alpha(mark.depth * 0.6)
  }

  across = (mark.to - mark.from) / 2
  down = across.perpendicular().normalize_or_zero() * (mark.width / 2)
  Furrow { quad: Quad { center: mark.from + across, across, down }, color }
}

// `point` runs from -1 to 1, along the track in x and across it in y.
fn Furrow.color_at(self, point: Vec2) -> Rgba {
  lee = @quad.down.normalize_or_zero().dot(light.shadow_shift)
  groove = smoothstep(0.24, 0.08, point.y.abs())
  bank = smoothstep(0.24, 0.05, (point.y + lee * 0.3).abs())
  from_dent = vec2(point.x + (point.y.abs() - 0.66) * 1.3, point.y.abs() - 0.66)
  dent = smoothstep(1, 0.5, (from_dent / vec2(0.42, 0.3)).length())
  (light.shadow.opaque() * max(bank, dent) * 0.7).mix(@color.rgb().opaque(), groove) * @color.a
}
