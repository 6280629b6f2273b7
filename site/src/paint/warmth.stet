// The patch of color that a reunion opens, like a flower painted on wet paper.
import gpu
import graphics { RenderPass }
import shading {
  Quad, Rgb, Rgba, Vec2, direction, exp, fract, noise, random, sin, smoothstep, srgb,
}
import ../colony/beach
import ../colony/reunions { Reunion }
import ./light { Shot }
import ./sand

// These are hardly lighter than the sand, so that a pale ring is as clear on a patch as off it.
const heart: Rgb = srgb(0xca9278)
const gold: Rgb = srgb(0xca866e)
const coral: Rgb = srgb(0xc67c70)
const rose: Rgb = srgb(0xb87a84)
const spark: Rgb = srgb(0xffe9a8)

const widest: F32 = 2.2
const motes_each = 9

data Patch { at: Vec2, radius: F32, strength: F32, flash: F32, petals: F32, twist: F32, rim: Rgb }
data Mote { at: Vec2, brightness: F32 }

// Colors the sand, under the seals.
pub fn draw_patches(edit pass: RenderPass, warm: [Reunion], shot: Shot) {
  pass.draw_quads(
    gpu.Buffer.of(warm.map(Patch.of)),
    :premultiplied,
    patch => patch.quad(),
    (pixel, patch) => patch.color_at(pixel.position_2d(), shot),
  )
}

// Lights the seals who lie in a patch, and the air above them.
pub fn draw_glow(edit pass: RenderPass, warm: [Reunion]) {
  pass.draw_quads(
    gpu.Buffer.of(warm.map(Patch.of)),
    :add,
    patch => patch.quad(),
    (pixel, patch) => patch.glow(smoothstep(0.5, 0, (pixel.uv - 0.5).length())),
  )
  pass.draw_quads(
    gpu.Buffer.of(warm.flat_map(motes_above)),
    :add,
    mote => Quad.square(mote.at, 0.16),
    (pixel, mote) => {
      spark.with_alpha(smoothstep(0.5, 0, (pixel.uv - 0.5).length()).powi(5) * mote.brightness)
    },
  )
}

fn Patch.of(reunion: Reunion) -> Patch {
  Patch {
    at: reunion.at,
    radius: widest * (1.01 - exp(-reunion.age * 1.3)) * (0.7 + reunion.warmth * 0.3),
    strength: reunion.warmth * reunion.warmth,
    flash: exp(-reunion.age * 1.5),
    petals: F32(6 + reunion.id % 4),
    twist: F32(reunion.id % 7) + reunion.age * 0.03,
    rim: coral.mix(rose, random(reunion.id)),
  }
}

fn Patch.quad(self) -> Quad { Quad.square(@at, @radius * 1.2) }

// `nearness` is 1 in the middle, and 0 at the edge.
fn Patch.glow(self, nearness: F32) -> Rgba {
  coral.mix(gold, nearness).with_alpha(nearness * nearness * (0.04 + @flash * 0.08) * @strength)
}

// Three washes lie one inside another. Each is strongest at its edge, where the paint has pooled.
fn Patch.color_at(self, at: Vec2, shot: Shot) -> Rgba {
  offset = (at - @at) / @radius
  reach = offset.length() + (noise(at * 1.7) - 0.5) * 0.1
  angle = offset.y.atan2(offset.x) + @twist
  var color = @rim.opaque() * (smoothstep(1.14, 0.6, reach) * 0.3)
  for layer in 0..3 {
    inward = F32(layer) / 2
    edge = (0.98 - inward * 0.5) * (0.8 + sin(angle * @petals / 2 + inward * 3.14).abs() * 0.2)
    wash = @rim.mix(gold, inward).mix(heart, smoothstep(0.5, 0.1, reach))
    pooling = 0.36 + inward * 0.45 + smoothstep(edge - 0.14, edge, reach) * 0.14
    color = color.mix(wash.opaque(), smoothstep(edge + 0.02, edge - 0.02, reach) * pooling)
  }

  dryness = smoothstep(0, 1.4, beach.shoreline(at.x) - at.y)
  (color.rgb() * sand.relief(at, shot)).with_alpha(color.a) * (@strength * dryness)
}

fn motes_above(reunion: Reunion) -> List<Mote> {
  List.filled_by(motes_each, k => {
    luck = random(reunion.id * motes_each + k)
    life = fract(reunion.age * (0.12 + luck * 0.14))
    at = reunion.at
      + direction(F32(k) * 2.4 + life * 1.5) * (0.3 + life.sqrt() * widest * (0.6 + luck * 0.5))
    Mote { at, brightness: smoothstep(0, 0.1, life) * (1 - life) * reunion.warmth * 0.3 }
  })
}
