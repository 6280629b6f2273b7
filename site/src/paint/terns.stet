// Terns that wheel over the beach. The time alone says where each one is.
import gpu
import graphics { RenderPass }
import shading { Quad, Rgba, Vec2, cos, gray, sin, smoothstep, vec2 }
import ./light { Shot }

const count = 7
const half_span: F32 = 0.75

data Tern { at: Vec2, facing: Vec2, flap: F32 }

pub fn draw(edit pass: RenderPass, shot: Shot) {
  flock = gpu.Buffer.of(List.filled_by(count, k => Tern.of(k, shot.time)))
  pass.draw_quads(
    flock,
    :alpha,
    tern => tern.quad(light.shadow_shift * 3.5),
    (pixel, tern) => light.shadow.with_alpha(
      smoothstep(0.08, -0.08, tern.distance(pixel.uv)) * 0.4
    ),
  )
  pass.draw_quads(
    flock,
    :alpha,
    tern => tern.quad(Vec2.zero()),
    (pixel, tern) => tern.color_at(pixel.uv, shot),
  )
}

pub fn place(number: Int, time: F32) -> Vec2 {
  phase = time * (0.2 + F32(number) * 0.013) + F32(number) * 9
  vec2(
    36 + sin(phase * 0.37) * 28 + cos(phase * 1.6) * 9,
    28 + sin(phase * 0.23) * 10 + sin(phase * 1.6) * 7,
  )
}

// A tern glides for a while between bursts of flapping.
fn Tern.of(number: Int, time: F32) -> Tern {
  at = place(number, time)
  effort = smoothstep(0, 0.5, sin(time * 0.9 + F32(number) * 2))
  Tern {
    at,
    facing: (place(number, time + 0.3) - at).normalize_or_zero(),
    flap: (sin(time * 13 + F32(number)) + 1) / 2 * effort,
  }
}

fn Tern.quad(self, shift: Vec2) -> Quad {
  Quad {
    center: @at + shift,
    across: @facing * half_span,
    down: @facing.perpendicular() * half_span,
  }
}

// Roughly how far a point of its quad is from its outline, in half spans.
fn Tern.distance(self, uv: Vec2) -> F32 {
  (along, aside) = (uv.x * 2 - 1, (uv.y * 2 - 1).abs())
  out = aside / (0.95 - @flap * 0.35)
  wing = (along - 0.08 - out * 0.45 + out * out * 0.8).abs() - 0.12 * (1 - out * out)
  trunk = (vec2(along / 0.45, aside / 0.085).length() - 1) * 0.085
  tail = max((aside + (along + 0.25) * 0.3).abs() - (along + 0.75) * 0.09, along + 0.2)
  min(wing, min(trunk, tail))
}

fn Tern.color_at(self, uv: Vec2, shot: Shot) -> Rgba {
  (cap, wing_tip) = (smoothstep(0.62, 0.63, uv.x), smoothstep(0.1, 0.5, (uv.y - 0.5).abs()))
  gray(0.95 - wing_tip * 0.5)
    .mix(gray(0.02), cap)
    .with_alpha(shot.coverage(@distance(uv) * half_span))
}
