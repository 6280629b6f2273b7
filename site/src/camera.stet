// What the window shows. It looks past the beach's edges only to get a seal clear of the panels.
//
// A zoom is always a span: the side of a square with the same area as the view, in meters. By that
// measure, a phone and a wide screen show about as many seals.
import shading { Camera2d, Vec2, vec2 }
import extra/gestures { Motion }
import ./area { Area }
import ./clearing { Clearing }
import ./colony/beach

const closest_span: F32 = 7

// Framing zooms out until a pixel is this many meters at most, when a mother is ten pixels long.
const widest_pixel: F32 = 0.15

// The meters that a framed seal needs on each side, which take in the ring that marks a mother.
const least_room: F32 = 1.2

// The meters that the view has to spare around a pair, if the beach is large enough.
const usual_room: F32 = 11

// How fast framing closes on the zoom and the place that it wants, as a share of what's left, per
// second.
const zoom_rate: F32 = 0.7
const glide_rate: F32 = 1.5

const whole_beach = Area { middle: beach.size / 2, size: beach.size }

// `window` is in CSS pixels. A drag stays within `bounds`, which are the beach and as far past it
// as the view was last framed or zoomed.
pub type Camera {
  pub readonly center: Vec2,
  span: F32,
  pub readonly window: Vec2,
  clearing: Clearing = :whole,
  bounds: Area = whole_beach,
}

pub fn Camera.new() -> Camera {
  Camera { center: vec2(36, 25.5), span: 29, window: vec2(960, 600) }
}

pub fn Camera.view(self) -> Camera2d {
  size = @window * @meters_per_pixel()
  Camera2d { top_left: @center - size / 2, size }
}

pub fn Camera.place_under(self, pixel: Vec2) -> Vec2 {
  @center + (pixel - @window / 2) * @meters_per_pixel()
}

pub fn Camera.resize(edit self, window: Vec2, clearing: Clearing = :whole) {
  @window = window.max(vec2(1, 1))
  @clearing = clearing
  @keep_in_bounds()
}

// From now on, a drag goes no farther past the beach than the view is now.
pub fn Camera.draw_in_bounds(edit self) { @set_bounds(whole_beach) }

// Pans and zooms, so that what was under the gesture stays under it. A view that's already past an
// edge has none to stop at as it zooms out.
pub fn Camera.move(edit self, motion: Motion) {
  drag = vec2(F32(motion.dx), F32(motion.dy))
  from = vec2(F32(motion.x), F32(motion.y)) - drag
  (grabbed, was_past_edge) = (@place_under(from), @is_past_edge())
  widest_span = max(@widest_span_within(whole_beach), @span)
  @span = min(max(@span / F32(max(motion.scale, 0.01)), closest_span), widest_span)
  @center += grabbed - @place_under(from)
  if was_past_edge { @set_bounds(copy @bounds) }
  @center -= drag * @meters_per_pixel()
  @keep_in_bounds()
}

// Glides and zooms toward a view that has both seals in the clear.
pub fn Camera.frame(edit self, a: Vec2, b: Vec2, seconds: F32) {
  gap = (a - b).abs()
  pair = Area { middle: a.mix(b, 0.5), size: gap + 2 * least_room }
  roomy = @span_to_fit(gap + usual_room, pixels: @clearing.stage_in(@window))
  @zoom_toward(max(min(roomy, @widest_span_within(whole_beach)), @span_to_clear(pair)), seconds)
  @glide_toward(pair, seconds)
}

// Glides and zooms toward the closest view that has all of a circle in the clear.
pub fn Camera.frame_around(edit self, place: Vec2, radius: F32, seconds: F32) {
  @zoom_toward(@span_to_clear(Area.around(place, radius)), seconds)
  @glide_to(place, seconds, radius: radius)
}

// Keeps up with a circle, and leaves the zoom as it is.
pub fn Camera.glide_to(edit self, place: Vec2, seconds: F32, radius: F32 = least_room) {
  @glide_toward(Area.around(place, radius), seconds)
}

fn Camera.zoom_toward(edit self, span: F32, seconds: F32) {
  @span += (span - @span) * seconds * zoom_rate
}

// The subject is best in the middle of the stage. It matters more that the view is on the beach,
// and most of all that the subject is in the clear. Each of these is a place for the view's center.
fn Camera.glide_toward(edit self, subject: Area, seconds: F32) {
  scale = @meters_per_pixel()
  on_stage = subject.middle + (@window - @clearing.stage_in(@window)) / 2 * scale
  on_beach = whole_beach.room_for(@view().size).nearest(on_stage)
  clear = Area {
    middle: subject.middle + (@window / 2 - @clearing.middle_in(@window)) * scale,
    size: @clearing.size_in(@window) * scale,
  }

  @center = @center.mix(clear.room_for(subject.size).nearest(on_beach), seconds * glide_rate)
  @draw_in_bounds()
}

// Nothing else changes the bounds, and they always take in the view as it is.
fn Camera.set_bounds(edit self, at_least: Area) { @bounds = at_least.joined(@shown()) }

fn Camera.keep_in_bounds(edit self) {
  @span = min(max(@span, closest_span), @widest_span_within(@bounds))
  @center = @bounds.room_for(@view().size).nearest(@center)
}

fn Camera.shown(self) -> Area { Area { middle: @center, size: @view().size } }

fn Camera.is_past_edge(self) -> Bool {
  (whole_beach.joined(@shown()).size - beach.size).max_abs_component() > @meters_per_pixel()
}

// The closest span that has all of a subject in the clear, or else the widest that framing allows.
fn Camera.span_to_clear(self, subject: Area) -> F32 {
  closest = @span_to_fit(subject.size, pixels: @clearing.size_in(@window))
  min(closest, widest_pixel * @pixels_per_span())
}

fn Camera.span_to_fit(self, meters: Vec2, pixels: Vec2) -> F32 {
  (meters / pixels).max_abs_component() * @pixels_per_span()
}

fn Camera.widest_span_within(self, limits: Area) -> F32 {
  min(limits.size.x / @window.x, limits.size.y / @window.y) * @pixels_per_span()
}

fn Camera.pixels_per_span(self) -> F32 { (@window.x * @window.y).sqrt() }

fn Camera.meters_per_pixel(self) -> F32 { @span / @pixels_per_span() }
