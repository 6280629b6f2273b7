// A seal's face. It's measured in radii of the head, with x toward the nose, and both sides are the
// same, so y is never negative.
import shading { Rgb, Rgba, Vec2, fract, mix, rgb, smoothstep, transparent, vec2, white }

const ink: Rgb = rgb(0.003, 0.003, 0.004)
const pale_eyelid: Rgb = rgb(0.2, 0.18, 0.18)
const tongue: Rgb = rgb(0.85, 0.22, 0.28)
const bristle: Rgb = rgb(0.8, 0.76, 0.68)

// Returns a premultiplied color to lay over the fur. `pixel` is a pixel's width in the same units.
pub fn features(point: Vec2, coat: Rgb, cry: F32, is_asleep: Bool, pixel: F32) -> Rgba {
  detail = smoothstep(0.4, 0.05, pixel)
  var color = bristle.opaque() * (whiskers(point) * detail)
  color = color.mix(ink.opaque(), dot(point, vec2(1.38, 0), 0.19, pixel))
  color = color.mix(tongue.opaque(), dot(point, vec2(1.3, 0), 0.36, pixel) * cry)

  eyelid = if coat.r < 0.08 { pale_eyelid } else { ink }
  eye = dot(point, vec2(0.42, 0.5), 0.21, pixel)
  if is_asleep {
    return color.mix(eyelid.opaque(), eye * (1 - dot(point, vec2(0.28, 0.47), 0.23, pixel)))
  }

  color
    .mix(ink.opaque(), eye)
    .mix(white.opaque(), dot(point, vec2(0.4, 0.44), 0.065, pixel) * detail)
}

fn dot(point: Vec2, center: Vec2, radius: F32, pixel: F32) -> F32 {
  smoothstep(pixel * 0.7, -pixel * 0.7, (point - center).length() - radius)
}

// Three whiskers fan out from beside the nose, and sweep back.
fn whiskers(point: Vec2) -> F32 {
  fan = (1.2 - point.x) / (point.y + 0.01) * 3.5 - point.y * 0.9 + 1
  if not (0 < fan < 3) { return 0 }
  smoothstep(0.25, 0, (fract(fan) - 0.5).abs()) * smoothstep(0.3, 0.5, point.y)
    * smoothstep(1.7, 0.5, point.y) * 0.7
}
