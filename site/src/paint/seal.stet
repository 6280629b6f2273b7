// A seal of any age, seen from above. Its shape is worked out in its own units, in which the tail
// is at x = -0.5 and the nose at x = 0.5.
import gpu
import graphics { RenderPass }
import shading {
  Quad, Rgb, Rgba, Vec2, cos, mix, noise, rgb, saturate, sin, smoothstep, vec2, vec3, white,
}
import ./face
import ./light { Shot }

const grizzle: Rgb = rgb(0.42, 0.31, 0.2)
const skin: Rgb = rgb(0.016, 0.013, 0.018)
const underwater: Rgb = rgb(0.03, 0.25, 0.33)

// `length` is in meters, and the radii of the chest, neck and head are shares of it.
pub data Build { length: F32, chest: F32, neck: F32, head: F32 }

// `paddle` swings the flippers, from -1 to 1. `spread` lifts them from the sides, `cry` opens the
// mouth, `depth` sinks it in the sea and `dive` takes it out of sight, each from 0 to 1.
pub data Figure {
  at: Vec2,
  facing: Vec2,
  build: Build,
  coat: Rgb,
  bend: F32,
  paddle: F32,
  spread: F32,
  cry: F32,
  depth: F32 = 0,
  dive: F32 = 0,
  is_asleep: Bool,
}

// A shape's distance from a point, and its slope there, as `light.dome` takes it.
data Surface { distance: F32, slope: Vec2 }

// The shadows all go first, so that none falls on a neighbor's back.
pub fn draw(edit pass: RenderPass, figures: [Figure], shot: Shot) {
  buffer = gpu.Buffer.of(figures)
  pass.draw_quads(
    buffer,
    :alpha,
    figure => figure.quad(figure.shadow_shift()),
    (pixel, figure) => figure.shadow_at(pixel.position_2d()),
  )
  pass.draw_quads(
    buffer,
    :premultiplied,
    figure => figure.quad(Vec2.zero()),
    (pixel, figure) => figure.color_at(pixel.position_2d(), shot),
  )
}

fn Figure.quad(self, shift: Vec2) -> Quad {
  forward = @facing * @build.length
  Quad { center: @at + shift, across: forward * 0.66, down: forward.perpendicular() * 0.5 }
}

fn Figure.shadow_shift(self) -> Vec2 { light.shadow_shift * (@build.length * @build.chest * 0.7) }

// Takes a place on the beach to the units of a seal that's lying straight.
fn Figure.straighten(self, at: Vec2) -> Vec2 {
  offset = (at - @at) / @build.length
  along = offset.dot(@facing)
  vec2(along, @facing.cross(offset) - (@bend * 0.75 + @paddle * along * 0.7) * along * along)
}

// A rounded cone between two circles.
fn limb(point: Vec2, from: Vec2, from_radius: F32, to: Vec2, to_radius: F32) -> Surface {
  along = saturate((point - from).dot(to - from) / (to - from).length_squared())
  (offset, radius) = (point - from.mix(to, along), mix(from_radius, to_radius, along * along))
  Surface { distance: offset.length() - radius, slope: offset / radius }
}

// Joins two shapes, and fills in the crease between them.
fn Surface.blend(self, other: Surface, softness: F32) -> Surface {
  share = saturate(0.5 + (@distance - other.distance) / (2 * softness))
  Surface {
    distance: mix(@distance, other.distance, share) - softness * share * (1 - share),
    slope: @slope.mix(other.slope, share),
  }
}

// A calling seal stretches out its neck.
fn Figure.head_at(self) -> Vec2 { vec2(0.5 - @build.head * 1.55 + @cry * 0.05, 0) }

fn Figure.trunk(self, point: Vec2) -> Surface {
  (head_at, head) = (@head_at(), @build.head)
  back = limb(point, vec2(0.02, 0), @build.chest, vec2(-0.34, 0), 0.055)
  neck = limb(point, vec2(0.1, 0), @build.neck, head_at, head * 0.7)
  skull = limb(point, head_at, head, head_at + vec2(0.01, 0), head)
  muzzle = limb(point, head_at, head * 0.6, head_at + vec2(head * 1.15, 0), head * 0.38)
  back.blend(neck, 0.05).blend(skull.blend(muzzle, 0.02), 0.025)
}

// Whether a place on the beach is under its head or trunk, as they're drawn.
pub fn Figure.has_trunk_at(self, at: Vec2) -> Bool { @trunk(@straighten(at)).distance <= 0 }

fn Figure.flippers(self, point: Vec2) -> Surface {
  mirrored = vec2(point.x, point.y.abs())
  sweep = 2.8 - @spread * 0.65 + @paddle * shading.sign(point.y) * 0.6
  shoulder = vec2(0.1, @build.chest * 0.8)
  fore = limb(mirrored, shoulder, 0.06, shoulder + vec2(cos(sweep), sin(sweep)) * 0.25, 0.02)
  hind = limb(mirrored, vec2(-0.35, 0.02), 0.026, vec2(-0.5, 0.075), 0.04)
  fore.blend(hind, 0.01)
}

fn Figure.shadow_at(self, at: Vec2) -> Rgba {
  distance = @trunk(@straighten(at - @shadow_shift())).distance
  light.shadow.with_alpha(
    smoothstep(0.08, -0.04, distance) * 0.55 * (1 - @depth * 0.7) * (1 - @dive)
  )
}

fn Figure.color_at(self, at: Vec2, shot: Shot) -> Rgba {
  point = @straighten(at)
  on_head = (vec2(point.x, point.y.abs()) - @head_at()) / @build.head
  features =
    face.features(on_head, @coat, @cry, @is_asleep, shot.pixel / (@build.head * @build.length))
  color = @body_color(point, shot) * (1 - features.a) + features
  color.mix(underwater.opaque() * color.a, @depth * 0.6) * ((1 - @depth * 0.3) * (1 - @dive))
}

fn Figure.body_color(self, point: Vec2, shot: Shot) -> Rgba {
  (trunk, flippers) = (@trunk(point), @flippers(point))
  alpha = shot.coverage(min(trunk.distance, flippers.distance) * @build.length)
  if alpha == 0 { return shading.transparent }

  above = @lit(@fur(point, shot), trunk.slope)
  below = @lit(@coat.mix(skin, 0.85), flippers.slope * 0.5)
  below.mix(above, shot.coverage(trunk.distance * @build.length)).opaque() * alpha
}

// Fur is paler toward the head, and a neck that's as thick as a bull's has a grizzled mane.
fn Figure.fur(self, point: Vec2, shot: Shot) -> Rgb {
  streaks = noise(point * vec2(14, 60) * @build.length) * smoothstep(0.03, 0.008, shot.pixel)
  plain = @coat * (0.9 + streaks * 0.25 + smoothstep(0.1, 0.5, point.x) * 0.45)
  if @build.neck < 0.15 { return plain }

  locks = noise(point * vec2(16, 75))
  along = point.x - point.y * point.y * 2 + locks * 0.09
  plain.mix(
    grizzle,
    smoothstep(0.02, 0.1, along) * smoothstep(0.36, 0.2, along) * (0.25 + locks * 0.35),
  )
}

fn Figure.lit(self, color: Rgb, slope: Vec2) -> Rgb {
  normal = light.dome(slope.rotate(@facing))
  sheen = saturate(normal.dot(vec3(-0.3, -0.25, 0.92))).powi(10)
  rim = 0.45 + smoothstep(0, 0.6, normal.z) * 0.55
  color * light.falling_on(normal) * rim + rgb(0.03, 0.033, 0.045) * sheen
}
