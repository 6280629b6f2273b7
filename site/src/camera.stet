// What the window shows. It looks past the beach's edges only to get a seal clear of the panels.
import shading { Camera2d, Vec2, vec2 }
import extra/gestures { Motion }
import ./colony/beach

const closest_span: F32 = 7

// Framing zooms out until a pixel is this many meters at most, when a mother is ten pixels long.
const widest_pixel: F32 = 0.15

// The meters that a framed seal needs on each side, which take in the ring that marks a mother.
const least_room: F32 = 1.2

// The meters that the view has to spare around a pair, if the beach is large enough.
const usual_room: F32 = 11

// The part of the window that the panels leave clear, in CSS pixels. A corner is at the top left.
pub type Clearing = whole | corner(size: Vec2) | band(top: F32, bottom: F32)

data Area { middle: Vec2, size: Vec2 }

const whole_beach = Area { middle: beach.size / 2, size: beach.size }

// `span` is the side of a square with the same area as the view, in meters, so that a phone and a
// wide screen show about as many seals. `window` is in CSS pixels. A drag stays within `bounds`,
// which are the beach and as far past it as the view was last framed or zoomed.
pub type Camera {
  pub readonly center: Vec2,
  span: F32,
  pub readonly window: Vec2,
  clearing: Clearing = :whole,
  bounds: Area = whole_beach,
}

pub fn Camera.new() -> Camera {
  Camera { center: vec2(36, 25.5), span: 29, window: vec2(960, 600) }
}

fn Camera.pixels_per_span(self) -> F32 { (@window.x * @window.y).sqrt() }

fn Camera.meters_per_pixel(self) -> F32 { @span / @pixels_per_span() }

pub fn Camera.view(self) -> Camera2d {
  size = @window * @meters_per_pixel()
  Camera2d { top_left: @center - size / 2, size }
}

pub fn Camera.place_under(self, pixel: Vec2) -> Vec2 {
  @center + (pixel - @window / 2) * @meters_per_pixel()
}

// With no card there's nothing to come back to, so the bounds close in behind the view.
pub fn Camera.resize(edit self, window: Vec2, clearing: Clearing = :whole) {
  @window = window.max(vec2(1, 1))
  @clearing = clearing
  @keep_in_bounds()
  if clearing == :whole { @bounds = whole_beach.joined(@shown()) }
}

// Pans and zooms, so that what was under the gesture stays under it. A view that's already past an
// edge has none to stop at as it zooms out.
pub fn Camera.move(edit self, motion: Motion) {
  drag = vec2(F32(motion.dx), F32(motion.dy))
  from = vec2(F32(motion.x), F32(motion.y)) - drag
  (grabbed, was_past_edge) = (@place_under(from), @is_past_edge())
  widest_span = max(@widest_within(whole_beach) * @pixels_per_span(), @span)
  @span = min(max(@span / F32(max(motion.scale, 0.01)), closest_span), widest_span)
  @center += grabbed - @place_under(from)
  if was_past_edge { @bounds = @bounds.joined(@shown()) }
  @center -= drag * @meters_per_pixel()
  @keep_in_bounds()
}

// Glides and zooms toward a view that has both seals in the clear.
pub fn Camera.frame(edit self, a: Vec2, b: Vec2, seconds: F32) {
  gap = (a - b).abs()
  pair = Area { middle: a.mix(b, 0.5), size: gap + 2 * least_room }
  roomy = min(((gap + usual_room) / @stage()).max_abs_component(), @widest_within(whole_beach))
  @zoom_toward(max(roomy, @closest_to_show(pair)), seconds)
  @glide_toward(pair, seconds)
}

// Glides and zooms toward the closest view that has all of a circle in the clear.
pub fn Camera.frame_around(edit self, place: Vec2, radius: F32, seconds: F32) {
  @zoom_toward(@closest_to_show(Area.around(place, radius)), seconds)
  @glide_to(place, seconds, radius: radius)
}

// Keeps up with a circle, and leaves the zoom as it is.
pub fn Camera.glide_to(edit self, place: Vec2, seconds: F32, radius: F32 = least_room) {
  @glide_toward(Area.around(place, radius), seconds)
}

fn Camera.zoom_toward(edit self, meters_per_pixel: F32, seconds: F32) {
  @span += (meters_per_pixel * @pixels_per_span() - @span) * seconds * 0.7
}

// The subject is best in the middle of the stage. It matters more that the view is on the beach,
// and most of all that the subject is in the clear.
fn Camera.glide_toward(edit self, subject: Area, seconds: F32) {
  (clear, scale) = (@clear(), @meters_per_pixel())
  on_stage = subject.middle + (@window - @stage()) / 2 * scale
  on_beach = held(on_stage, whole_beach.middle, beach.size - @view().size)
  mid_clear = subject.middle + (@window / 2 - clear.middle) * scale
  in_the_clear = held(on_beach, mid_clear, clear.size * scale - subject.size)
  @center = @center.mix(in_the_clear, seconds * 1.5)
  @bounds = whole_beach.joined(@shown())
}

// The size of the part of the window, from its top left, that a family is usually centered in.
fn Camera.stage(self) -> Vec2 {
  if @clearing is :corner(_) { @clear().size } else { @window }
}

// This is in pixels.
fn Camera.clear(self) -> Area {
  (first, last) = match @clearing {
    :whole => (Vec2.zero(), @window)
    :corner(size) => (Vec2.zero(), size)
    :band(top, bottom) => (vec2(0, top), vec2(@window.x, bottom))
  }

  Area.between(first, last.max(first + 1))
}

// These two give meters per pixel.
fn Camera.closest_to_show(self, subject: Area) -> F32 {
  min((subject.size / @clear().size).max_abs_component(), widest_pixel)
}

fn Camera.widest_within(self, area: Area) -> F32 {
  min(area.size.x / @window.x, area.size.y / @window.y)
}

fn Camera.keep_in_bounds(edit self) {
  @span = min(max(@span, closest_span), @widest_within(@bounds) * @pixels_per_span())
  @center = held(@center, @bounds.middle, @bounds.size - @view().size)
}

fn Camera.shown(self) -> Area { Area { middle: @center, size: @view().size } }

fn Camera.is_past_edge(self) -> Bool {
  (whole_beach.joined(@shown()).size - beach.size).max_abs_component() > @meters_per_pixel()
}

fn Area.between(first: Vec2, last: Vec2) -> Area {
  Area { middle: first.mix(last, 0.5), size: last - first }
}

fn Area.around(middle: Vec2, radius: F32) -> Area { Area { middle, size: vec2(2, 2) * radius } }

// The smallest area that takes in both.
fn Area.joined(self, other: Area) -> Area {
  Area.between(
    (@middle - @size / 2).min(other.middle - other.size / 2),
    (@middle + @size / 2).max(other.middle + other.size / 2),
  )
}

// The nearest place that's within half of `play` of `middle`, along each axis. Where there's no
// play, that's the middle.
fn held(place: Vec2, middle: Vec2, play: Vec2) -> Vec2 {
  half = play.max(Vec2.zero()) / 2
  place.max(middle - half).min(middle + half)
}
