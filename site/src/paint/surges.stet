// A surge's water, and the wet sand that it leaves.
import gpu
import graphics { RenderPass }
import shading { Quad, Rgba, Vec2, exp, noise, smoothstep, vec2, white }
import ../colony/beach
import ../colony/surf { Surge }
import ./light { Shot }
import ./sand
import ./sea

pub fn draw_wet_sand(edit pass: RenderPass, all: [Surge]) {
  pass.draw_quads(
    gpu.Buffer.of(all),
    :multiply,
    surge => bounds(surge),
    (pixel, surge) => stain(surge, pixel.position_2d()),
  )
}

// This is drawn in full under the seals and faintly over them, so that they seem to float in it.
pub fn draw_water(edit pass: RenderPass, all: [Surge], shot: Shot, opacity: F32) {
  pass.draw_quads(
    gpu.Buffer.of(all.filter(surge => surge.ebb() < 1)),
    :premultiplied,
    surge => bounds(surge),
    (pixel, surge) => water(surge, pixel.position_2d(), shot) * opacity,
  )
}

fn bounds(surge: Surge) -> Quad {
  length = surge.start_y - surge.top_y + 6
  Quad.rectangle(
    vec2(surge.x, surge.top_y - 2 + length / 2),
    vec2((length * surf.spread).sqrt() * 2 + 3, length),
    0,
  )
}

// The sand dries from the edges inward.
fn stain(surge: Surge, at: Vec2) -> Rgba {
  soaked =
    smoothstep(0, 0.3, surge.behind_high_water(at) - (1 - surge.wetness()) * (1 + noise(at) * 2))
  inland = smoothstep(0.5, 3, beach.shoreline(at.x) - at.y)
  white.mix(sand.wet_tint, soaked * inland * surge.wetness()).opaque()
}

fn water(surge: Surge, at: Vec2, shot: Shot) -> Rgba {
  behind = surge.behind_edge(at) + (noise(at * 3 + shot.time) - 0.5) * 0.25
  presence = smoothstep(0, 0.3, surge.age) * smoothstep(1, 0.7, surge.ebb())
    * smoothstep(surge.start_y + 1, surge.start_y - 5, at.y)
  shade = light.shadow.opaque() * (smoothstep(-0.5, 0, behind) * 0.35 * (1 - surge.ebb()))
  if behind < -shot.pixel { return shade * presence }

  inside = max(behind, 0)
  carried = at + vec2(surge.x, (surge.rush() - surge.ebb()) * (surge.start_y - surge.top_y) * 0.55)
  froth = (0.12 + noise(carried * 0.4) * 0.35 + exp(-inside * 0.9) * 0.75) * (1 - surge.ebb() * 0.6)
  clear = sea.shallows.opaque() * ((0.8 - exp(-inside * 0.3) * 0.45) * (1 - surge.ebb() * 0.4))
  shade.mix(
    clear.mix(sea.foam.opaque(), sea.lace(carried, froth, shot.time)),
    shot.coverage(-behind),
  ) * presence
}
