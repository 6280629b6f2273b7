// A surge: one big wave, which runs up the beach in a tongue and slides back.
import math { pi }
import shading { Vec2, cos, exp, mix, saturate, sin, smoothstep, vec2 }
import ./beach

const drying_seconds: F32 = 14

// The tongue is a parabola. At a distance d behind its tip, it reaches sqrt(d * spread) to each
// side.
pub const spread: F32 = 5.5

// Its tip runs along `x`, from `start_y` in the sea up to `top_y`.
pub data Surge { x: F32, start_y: F32, top_y: F32, age: F32 = 0 }

// It runs a little past its target, and always gets as far as the sand.
pub fn Surge.toward(target: Vec2) -> Surge {
  shore = beach.shoreline(target.x)
  Surge {
    x: target.x,
    start_y: shore + 4,
    top_y: max(min(target.y, shore) - 3, beach.grass_line(target.x)),
  }
}

pub fn Surge.rush_seconds(self) -> F32 { 1.6 + (@start_y - @top_y) / 11 }

// How far it has run up, and how far it has then slid back, each from 0 to 1.
pub fn Surge.rush(self) -> F32 { sin(saturate(@age / @rush_seconds()) * pi / 2) }
pub fn Surge.ebb(self) -> F32 { smoothstep(1, 2.5, @age / @rush_seconds()) }

// How wet it has left the sand, from 0 to 1.
pub fn Surge.wetness(self) -> F32 { smoothstep(drying_seconds, 0, @age - 2 * @rush_seconds()) }

// How far behind the water's edge a place is, which is negative outside the tongue.
pub fn Surge.behind_edge(self, at: Vec2) -> F32 { @behind_edge_at(at, @rush() - @ebb()) }

pub fn Surge.behind_high_water(self, at: Vec2) -> F32 { @behind_edge_at(at, @rush()) }

fn Surge.behind_edge_at(self, at: Vec2, extent: F32) -> F32 {
  aside = at.x - @x
  slope = 2 * aside / spread
  lobes = sin(at.x * 1.1 + @top_y) * 0.3
    + sin(at.y * 0.9 + at.x * 0.5) * 0.25
    + sin(at.x * 2.9 - at.y * 2.1) * 0.1
  (at.y - mix(@start_y, @top_y, extent) - aside * aside / spread) / (1 + slope * slope).sqrt()
    + lobes
}

pub fn Surge.covers(self, at: Vec2) -> Bool {
  at.y > @top_y - 1 and (at.x - @x).abs() < 16 and @ebb() < 1 and @behind_edge(at) > 0
}

// The speed at which it carries a pup that it covers. The eddies are what mix the crowd up.
pub fn Surge.flow(self, at: Vec2) -> Vec2 {
  outward = vec2((at.x - @x) * 0.2, -1).normalize_or_zero()
  force =
    (1 - @rush() * @rush()).sqrt() * (1 + exp(-@behind_edge(at) * 0.4) * 3) - sin(@ebb() * pi) * 1.3
  eddy = vec2(sin(at.y * 0.8 + @x), cos(at.x * 0.8 + @top_y))
  outward * force + eddy * (1.3 * (1 - @ebb()))
}
