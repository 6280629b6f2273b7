// What all the shaders share, so that the parts look like one place: a cool evening, in which only
// a reunion is warm.
import shading {
  Camera2d, Rgb, Vec2, Vec3, noise, rgb, saturate, smoothstep, sqrt, vec2, vec3, white,
}

// `pixel` is the width of one of the picture's pixels, in meters.
pub data Shot { view: Camera2d, pixel: F32, time: F32 }

pub const toward_sun: Vec3 = vec3(-0.55, -0.45, 0.7)

// Where the shadow of something a meter high falls.
pub const shadow_shift: Vec2 = vec2(0.6, 0.5)
pub const shadow: Rgb = rgb(0.012, 0.016, 0.05)

// How much of a pixel a shape covers, given the distance to its edge, which is negative inside.
pub fn Shot.coverage(self, distance: F32) -> F32 { saturate(0.5 - distance / @pixel) }

pub fn Shot.shows(self, at: Vec2, margin: F32) -> Bool {
  -margin < at.x - @view.top_left.x < @view.size.x + margin
    and -margin < at.y - @view.top_left.y < @view.size.y + margin
}

// The normal of a dome, where `slope` runs from nothing at its top to a length of 1 at its rim.
pub fn dome(slope: Vec2) -> Vec3 { Vec3.of(slope, sqrt(max(1 - slope.length_squared(), 0))) }

pub fn falling_on(normal: Vec3) -> Rgb {
  rgb(0.34, 0.4, 0.58) * (0.45 + normal.z * 0.55)
    + rgb(1, 0.9, 0.8) * saturate(normal.dot(toward_sun))
}

// The tint of drifting clouds' shadows, and of the picture's darker corners.
pub fn Shot.shade(self, at: Vec2, uv: Vec2) -> Rgb {
  cloud = smoothstep(0.45, 0.85, noise(at * 0.06 + vec2(@time * 0.022, @time * 0.008)))
  corner = smoothstep(0.12, 0.62, (uv - 0.5).length_squared())
  white.mix(rgb(0.72, 0.76, 0.88), cloud) * white.mix(rgb(0.52, 0.56, 0.72), corner)
}

// A number from 0 to 1 that looks random, and is the same all over one square of a grid.
pub fn speckle(cell: Vec2) -> F32 { noise(cell.map(x => x.floor())) }
