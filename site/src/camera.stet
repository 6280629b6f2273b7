// The part of the beach that the window shows. It never looks past the beach's edges.
import shading { Camera2d, Vec2, vec2 }
import extra/gestures { Motion }
import ./colony/beach

const closest_span: F32 = 7

// The meters that a framed seal needs on each side, which take in the ring that marks a mother.
const least_room: F32 = 1.2

// `span` is the side of a square with the same area as the view, in meters, so that a phone and a
// wide screen show about as many seals. `window` is in CSS pixels, and so is `clear`. If the
// panels take the window's right and bottom, that's the size of the corner that they leave. They
// may take the `top` pixels of that as well.
pub type Camera {
  pub readonly center: Vec2,
  span: F32,
  pub readonly window: Vec2,
  clear: Vec2? = none,
  top: F32 = 0,
}

pub fn Camera.new() -> Camera {
  Camera { center: vec2(36, 25.5), span: 29, window: vec2(960, 600) }
}

fn Camera.meters_per_pixel(self) -> F32 { @span / (@window.x * @window.y).sqrt() }

pub fn Camera.view(self) -> Camera2d {
  size = @window * @meters_per_pixel()
  Camera2d { top_left: @center - size / 2, size }
}

pub fn Camera.place_under(self, pixel: Vec2) -> Vec2 {
  @center + (pixel - @window / 2) * @meters_per_pixel()
}

pub fn Camera.resize(edit self, window: Vec2, clear: Vec2? = none, top: F32 = 0) {
  @window = window.max(vec2(1, 1))
  @clear = clear.map(size => size.max(vec2(1, 1)))
  @top = top
  @keep_on_beach()
}

// Pans and zooms, so that what was under the gesture stays under it.
pub fn Camera.move(edit self, motion: Motion) {
  pixel = vec2(F32(motion.x), F32(motion.y))
  held = @place_under(pixel - vec2(F32(motion.dx), F32(motion.dy)))
  @span /= F32(max(motion.scale, 0.01))
  @keep_on_beach()
  @center += held - @place_under(pixel)
  @keep_on_beach()
}

// Brings a place toward the middle of what's clear.
pub fn Camera.glide_to(edit self, place: Vec2, seconds: F32) {
  covered = @window - (@clear else @window) - vec2(0, @top)
  @center = @center.mix(place + covered / 2 * @meters_per_pixel(), seconds * 1.5)
  @keep_on_beach()
}

// Glides and zooms toward a view that has both places in the clear, with `room` meters to spare.
pub fn Camera.frame(edit self, a: Vec2, b: Vec2, seconds: F32, room: F32 = 11) {
  wanted = @meters_per_pixel_for(a, b, room) * (@window.x * @window.y).sqrt()
  @span += (wanted - @span) * seconds * 0.7
  @glide_to(a.mix(b, 0.5), seconds)
}

fn Camera.meters_per_pixel_for(self, a: Vec2, b: Vec2, room: F32) -> F32 {
  open = ((@clear else @window) - vec2(0, @top)).max(vec2(1, 1))
  roomy = ((a - b).abs() + room) / open
  clear = @clear else return max(roomy.x, roomy.y)

  // The view can't slide past the beach's edge to get them out from under a panel. So near an edge
  // it zooms in until the beach beyond them fills that panel, as long as they both still fit.
  var beyond = (beach.size - a.max(b) - least_room) / (@window - clear).max(vec2(1, 1))
  if @top > 0 {
    beyond.y = min(beyond.y, (min(a.y, b.y) - least_room) / @top)
  }

  snug = ((a - b).abs() + 2 * least_room) / open
  max(min(max(roomy.x, roomy.y), min(beyond.x, beyond.y)), max(snug.x, snug.y))
}

fn Camera.keep_on_beach(edit self) {
  fit = beach.size / @window
  widest_span = min(fit.x, fit.y) * (@window.x * @window.y).sqrt()
  @span = min(max(@span, closest_span), widest_span)
  half = @view().size / 2
  @center = @center.max(half).min(beach.size - half)
}
