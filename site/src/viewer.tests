// Helpers for the tests that look at the page.
import shading { Vec2, direction, vec2 }
import test_tabs { BrowserTab, TestColor, css, open_blank_tab, wait }
import extra/gestures
import ./camera { Camera }
import ./colony/mother { Mother }
import ./colony/world { World, step_seconds }
import ./following
import ./rules/family { Family }

// The page always begins with the same colony. So a test keeps a twin of the colony and of the
// camera, which say where in the picture each thing should be.
pub data Viewer {
  tab: BrowserTab,
  twin: World,
  lens: Camera,
  followed: Family? = none,
  is_dragged: Bool = false,
}

pub fn Viewer.new(width: Int = 960, height: Int = 600, has_touch: Bool = false) -> Viewer {
  tab = open_blank_tab()
  tab.add_gpu()
  if has_touch { tab.add_touch_screen() }
  tab.resize(width, height)
  tab.set_frame_rate(10)
  tab.visit("/")
  tab.set_gpu_drawing(false)
  var lens = Camera()
  lens.resize(vec2(F32(width), F32(height)))
  Viewer { tab, twin: World.under_way(), lens }
}

// Lets some tenths of a second pass.
pub fn Viewer.watch(edit self, tenths: Int) {
  @step_twin(tenths)
  @run_page(tenths)
}

// The same without drawing a frame, which is much quicker.
pub fn Viewer.pass(edit self, tenths: Int) {
  @step_twin(tenths)
  wait(100ms * tenths)
}

// The same in fewer frames, for a long wait with no card open.
pub fn Viewer.skip(edit self, tenths: Int) {
  @tab.set_frame_rate(4)
  @pass(tenths - tenths % 5)
  @tab.set_frame_rate(10)
  @pass(tenths % 5)
}

pub fn Viewer.pass_until(edit self, has_happened: fn(World) -> Bool) {
  wait(100ms * @step_twin_until(has_happened))
}

fn Viewer.step_twin(edit self, tenths: Int) {
  for _ in 0..tenths {
    for _ in 0..6 { @twin.step(step_seconds) }
    @keep_up()
  }
}

fn Viewer.keep_up(edit self) {
  if @is_dragged { return }
  if @twin.mothers.guided() is not none {
    nose = @twin.mothers.guided_ashore()?.nose() else return
    return @lens.frame_around(nose, following.guiding_radius, 0.1)
  }

  (mother_at, pup_at) = following.places(@twin, @followed else return)
  @lens.frame(mother_at, pup_at, 0.1)
}

// Gives a paused page a new window, and time for its view to settle.
pub fn Viewer.resize(edit self, width: Int, height: Int) {
  @tab.resize(width, height)
  @fit_lens(vec2(F32(width), F32(height)))
  @settle()
}

// Gives a paused page time for its view to settle.
pub fn Viewer.settle(edit self) {
  for _ in 0..80 { @keep_up() }
  wait(8s)
}

// In a short window, a family is framed to the left of its card and above the hint. In any other,
// it's framed between the two.
fn Viewer.fit_lens(edit self, window: Vec2) {
  if @tab.count(css("aside")) == 0 { return @lens.resize(window) }
  (card, hint) = (@tab.bounding_box(css("aside")), @tab.bounding_box(css(".hint")))
  if window.y <= 512 and window.y < window.x {
    @lens.resize(window, clearing: :corner(vec2(F32(card.x), F32(hint.y))))
  } else {
    @lens.resize(window, clearing: :band(F32(card.y + card.height), F32(hint.y)))
  }
}

// Draws a paused page.
pub fn Viewer.look(self) { @run_page(1) }

// Only the last frame is drawn, since the test's GPU is slow.
fn Viewer.run_page(self, tenths: Int) {
  wait(100ms * (tenths - 1))
  @tab.set_gpu_drawing(true)
  wait(100ms)
  @tab.set_gpu_drawing(false)
}

// Returns the place that the page will take the tap to mean, which is on a whole pixel.
pub fn Viewer.tap(self, place: Vec2) -> Vec2 {
  pixel = @pixel_of(place).map(x => x.round())
  @tab.point_at(css("canvas"), F64(pixel.x), F64(pixel.y))
  @tab.pointer_down()
  @tab.pointer_up()
  @lens.place_under(pixel)
}

pub fn Viewer.follow_newcomer(edit self) -> Family {
  @tab.click("Follow")
  @followed = following.newcomers(@twin, @lens.center).first()
  @fit_lens(@lens.window)
  @followed else panic("nobody is coming")
}

pub fn Viewer.follow_seal_at(edit self, place: Vec2) -> Family {
  @tab.click("Follow")
  @tab.click("Stop following")
  id = following.family_at(@twin, @tap(place)) else panic("the tap missed")
  @twin.summon_mother(id)
  @followed = id
  @fit_lens(@lens.window)
  id
}

// Has the twin guide the next mother, as the page has just been told to.
pub fn Viewer.guide_next(edit self) -> Family {
  if @followed is some(id) { @twin.note_followed(id) }
  @twin.guide_next()
  @followed = @twin.mothers.guided()
  @fit_lens(@lens.window)
  @followed else panic("nobody is at sea")
}

// Chooses Guide, and lets time pass until she has called and is waiting.
pub fn Viewer.begin_guiding(edit self) -> Family {
  @tab.click("Guide")
  id = @guide_next()
  @pass_until(colony => colony.mothers.find(id)?.errand == :waiting)
  id
}

pub fn Viewer.her(self) -> read Mother {
  @twin.mothers.guided_ashore() else panic("nobody ashore is guided")
}

pub fn Viewer.steer(edit self, place: Vec2) { _ = @twin.steer(@tap(place)) }

// Taps a pup, or the sand on the way to one that's out of sight, and lets time pass until she has
// sniffed or called.
pub fn Viewer.send_to(edit self, pup: Family) {
  nose = @her().nose()
  way = @twin.pups.all[pup].body.at - nose
  @steer(nose + way * min(3.8 / way.length(), 1))
  @pass_until(colony => colony.mothers.guided_ashore()?.errand is some(:waiting | :nursing))
}

// Guides her to her pup, as a viewer who knew where it was could.
pub fn Viewer.reunite(edit self) {
  while not @her().is_with_pup() { @send_to(@her().id()) }
}

// Turns the wheel, by a negative amount to zoom in.
pub fn Viewer.scroll(edit self, amount: F64) {
  for _ in 0..6 {
    @tab.scroll_by(css("canvas"), 0.0, amount)
    @lens.move(gestures.wheel(PointerEvent { x: 480.0, y: 300.0, dy: amount }, always_zooms: true))
  }
}

// Turns the wheel until the window is this many meters across, to half a percent.
pub fn Viewer.zoom_until(edit self, across: F32) {
  middle = @lens.window.to_f64() / 2.0
  for _ in 0..20 {
    dy = F64((across / @lens.view().size.x).ln() * 100).round()
    if dy == 0.0 { return }
    @tab.scroll_by(css("canvas"), 0.0, dy)
    @lens.move(gestures.wheel(PointerEvent { x: middle.x, y: middle.y, dy }, always_zooms: true))
  }

  panic("the view won't zoom that far")
}

// Drags a place that's in view to the middle, and zooms in on it.
pub fn Viewer.look_closely_at(edit self, place: Vec2) {
  from = @pixel_of(place).map(x => x.round()).to_f64()
  @tab.point_at(css("canvas"), from.x, from.y)
  @tab.pointer_down()
  @tab.point_at(css("canvas"), 480.0, 300.0)
  @tab.pointer_up()
  @is_dragged = true
  @lens.move(gestures.Motion { x: 480.0, y: 300.0, dx: 480.0 - from.x, dy: 300.0 - from.y })
  @scroll(-2000.0)
}

// Drags until a place is `offset` meters from the window's middle, or the beach ends. Each stroke
// starts where no window has a panel or an arrow.
pub fn Viewer.drag_until(edit self, place: Vec2, offset: Vec2) {
  from = (@lens.window * vec2(0.3, 0.5)).map(x => x.round()).to_f64()
  way = @pixel_of(@lens.center + offset) - @pixel_of(place)
  strokes = (way / @lens.window / vec2(0.28, 0.45)).max_abs_component().ceil()
  for k in 0..strokes.to_int_clamped() {
    done = (way * F32(k) / strokes).map(x => x.round())
    stroke = ((way * F32(k + 1) / strokes).map(x => x.round()) - done).to_f64()
    to = from + stroke
    @tab.point_at(css("canvas"), from.x, from.y)
    @tab.pointer_down()
    @tab.point_at(css("canvas"), to.x, to.y)
    @tab.pointer_up()
    @lens.move(gestures.Motion { x: to.x, y: to.y, dx: stroke.x, dy: stroke.y })
  }

  @is_dragged = true
}

// Waits until one of the places that `find` gives is in view, and looks closely at it.
pub fn Viewer.wait_for(edit self, find: fn(World) -> List<Vec2>) -> Vec2 {
  lens = copy @lens
  tenths = @step_twin_until(colony => find(colony).any(at => is_in_view(lens, at)))
  place = find(@twin).filter(at => @sees(at))[0]
  @look_closely_at(place)
  @run_page(tenths)
  place
}

pub fn Viewer.watch_until(edit self, has_happened: fn(World) -> Bool) {
  @run_page(@step_twin_until(has_happened))
}

// Returns how many tenths of a second it took.
fn Viewer.step_twin_until(edit self, has_happened: fn(World) -> Bool) -> Int {
  for tenths in 1..2000 {
    @step_twin(1)
    if has_happened(@twin) { return tenths }
  }

  panic("it never happened")
}

// What a screen reader calls each arrow.
pub fn Viewer.arrows(self) -> List<Text> {
  List.filled_by(@tab.count(css(".arrow")), k => @tab.name_of(css(".arrow:nth-of-type({k + 1})")))
}

pub fn Viewer.pixel_of(self, place: Vec2) -> Vec2 {
  (place - @lens.view().top_left) / @lens.view().size * @lens.window
}

pub fn Viewer.sees(self, place: Vec2) -> Bool { is_in_view(@lens, place) }

// This leaves out the edges, where the page's panels would get in the way of a drag.
fn is_in_view(lens: Camera, place: Vec2) -> Bool {
  off_center = ((place - lens.center) / lens.view().size).abs()
  off_center.x < 0.42 and off_center.y < 0.34
}

pub fn Viewer.color_at(self, place: Vec2) -> TestColor {
  @tab.color_at(css("canvas"), F64(@pixel_of(place).x), F64(@pixel_of(place).y))
}
