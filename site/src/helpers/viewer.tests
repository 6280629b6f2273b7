// Someone at the page, for the tests that open it.
import shading { Vec2, vec2 }
import test_tabs { BrowserTab, TestColor, css, open_blank_tab, wait }
import extra/gestures { Motion }
import ../camera { Camera }
import ../colony/mother { Mother }
import ../colony/world { World, step_seconds }
import ../following
import ../rules/family { Family }

// The page always begins with the same colony. So a test keeps a twin of the colony and of the
// camera, which say where in the picture each thing should be. The twin's view is worked out here,
// apart from the page's own code, so that each checks the other.
pub type Viewer {
  pub readonly tab: BrowserTab,
  pub twin: World,
  pub readonly lens: Camera,
  pub readonly followed: Family? = none,
  is_dragged: Bool = false,
  is_zoomed: Bool = false,
}

// A test that passes `opening_tenths` has to give the page the same Opening.
pub fn Viewer.new(
  width: Int = 960,
  height: Int = 600,
  has_touch: Bool = false,
  opening_tenths: Int = world.opening_tenths,
) -> Viewer {
  tab = open_blank_tab()
  tab.add_gpu()
  if has_touch { tab.add_touch_screen() }
  tab.resize(width, height)
  tab.set_frame_rate(10)
  tab.set_gpu_drawing(false)
  tab.visit("/")
  var lens = Camera()
  lens.resize(vec2(F32(width), F32(height)))
  Viewer { tab, twin: World.under_way(tenths: opening_tenths), lens }
}

// Each wait that's named `play` runs the twin beside the page, so the page mustn't be paused. The
// test's GPU is slow, and the picture is only brought up to date by one that's named `draw`.
pub fn Viewer.play(edit self, tenths: Int) {
  @step_twin(tenths)
  wait(100ms * tenths)
}

pub fn Viewer.play_and_draw(edit self, tenths: Int) {
  @step_twin(tenths)
  @draw_after(tenths)
}

pub fn Viewer.play_until(edit self, has_happened: fn(World) -> Bool) {
  wait(100ms * @step_twin_until(has_happened))
}

pub fn Viewer.play_until_and_draw(edit self, has_happened: fn(World) -> Bool) {
  @draw_after(@step_twin_until(has_happened))
}

// This is for a long wait with no card open, since the twin's camera expects ten frames a second.
pub fn Viewer.play_in_few_frames(edit self, tenths: Int) {
  @tab.set_frame_rate(4)
  @play(tenths - tenths % 5)
  @tab.set_frame_rate(10)
  @play(tenths % 5)
}

// Plays until one of the places that `find` gives is in view, and draws it from close by.
pub fn Viewer.play_and_draw_close_up(edit self, find: fn(World) -> List<Vec2>) -> Vec2 {
  lens = copy @lens
  tenths = @step_twin_until(colony => find(colony).any(at => is_in_view(lens, at)))
  place = find(@twin).filter(at => @sees(at))[0]
  @zoom_in_on(place)
  @draw_after(tenths)
  place
}

// Gives the view eight seconds to come to rest.
pub fn Viewer.settle_while_paused(edit self) {
  for _ in 0..80 { @keep_up() }
  wait(8s)
}

pub fn Viewer.draw_while_paused(self) { @draw_after(1) }

fn Viewer.draw_after(self, tenths: Int) {
  wait(100ms * (tenths - 1))
  @tab.set_gpu_drawing(true)
  wait(100ms)
  @tab.set_gpu_drawing(false)
}

fn Viewer.step_twin(edit self, tenths: Int) {
  for _ in 0..tenths {
    for _ in 0..6 { @twin.step(step_seconds) }
    @keep_up()
  }
}

// Returns how many tenths of a second it took.
fn Viewer.step_twin_until(edit self, has_happened: fn(World) -> Bool) -> Int {
  for tenths in 1..2000 {
    @step_twin(1)
    if has_happened(@twin) { return tenths }
  }

  panic("it never happened")
}

fn Viewer.keep_up(edit self) {
  if @is_dragged { return }
  if @twin.mothers.guided() is not none {
    nose = @twin.mothers.guided_ashore()?.nose() else return
    if @is_zoomed {
      return @lens.glide_to(nose, 0.1, radius: following.guiding_radius)
    }

    return @lens.frame_around(nose, following.guiding_radius, 0.1)
  }

  (mother_at, pup_at) = following.places(@twin, @followed else return)
  if @is_zoomed { @lens.glide_to(mother_at, 0.1) } else { @lens.frame(mother_at, pup_at, 0.1) }
}

pub fn Viewer.resize(edit self, width: Int, height: Int) {
  @tab.resize(width, height)
  @fit_lens(vec2(F32(width), F32(height)))
}

// In a short window, a family is framed to the left of its card and above the hint. In any other,
// it's framed between the two.
fn Viewer.fit_lens(edit self, window: Vec2) {
  if @tab.count(css("aside")) == 0 {
    @lens.resize(window)
    return @lens.draw_in_bounds()
  }

  (card, hint) = (@tab.bounding_box(css("aside")), @tab.bounding_box(css(".hint")))
  if window.y <= 512 and window.y < window.x {
    @lens.resize(window, clearing: :corner(vec2(F32(card.x), F32(hint.y))))
  } else {
    @lens.resize(window, clearing: :band(F32(card.y + card.height), F32(hint.y)))
  }
}

// Returns the place that the page will take the tap to mean, which is on a whole pixel.
pub fn Viewer.tap(self, place: Vec2) -> Vec2 {
  pixel = whole(@pixel_of(place))
  @tab.point_at(css("canvas"), F64(pixel.x), F64(pixel.y))
  @tab.pointer_down()
  @tab.pointer_up()
  @lens.place_under(pixel)
}

pub fn Viewer.follow_newcomer(edit self) -> Family {
  @tab.click("Follow")
  @note_card(following.newcomers(@twin, @lens.center).first() else panic("nobody is coming"))
}

pub fn Viewer.follow_seal_at(edit self, place: Vec2) -> Family {
  @tab.click("Follow")
  @tab.click("Stop following")
  id = following.family_at(@twin, @tap(place)) else panic("the tap missed")
  @twin.summon_mother(id)
  @note_card(id)
}

// Has the twin guide the next mother, as the page has just been told to.
pub fn Viewer.guide_next(edit self) -> Family {
  if @followed is some(id) { @twin.note_followed(id) }
  @twin.guide_next()
  @note_card(@twin.mothers.guided() else panic("nobody is at sea"))
}

fn Viewer.note_card(edit self, id: Family) -> Family {
  @followed = id
  @follow_again()
  @fit_lens(@lens.window)
  id
}

pub fn Viewer.close_card(edit self) {
  @tab.click("Stop following")
  if @followed.take() is some(id) { @twin.note_followed(id) }
  @twin.hand_back()
  @fit_lens(@lens.window)
}

pub fn Viewer.come_back_by_key(edit self) {
  @tab.press("c")
  @follow_again()
}

pub fn Viewer.come_back_by_arrow(edit self, label: Str, by_finger: Bool = false) {
  if by_finger { @tab.tap(label) } else { @tab.click(label) }
  @follow_again()
}

fn Viewer.follow_again(edit self) { (@is_dragged, @is_zoomed) = (false, false) }

// Chooses Guide, and plays until she has called and is waiting.
pub fn Viewer.begin_guiding(edit self) -> Family {
  @tab.click("Guide")
  id = @guide_next()
  @play_until(colony => colony.mothers.find(id)?.errand == :waiting)
  id
}

pub fn Viewer.her(self) -> read Mother {
  @twin.mothers.guided_ashore() else panic("nobody ashore is guided")
}

pub fn Viewer.steer(edit self, place: Vec2) { _ = @twin.steer(@tap(place)) }

// Taps a pup, or the sand on the way to one that's out of sight, and plays until she has sniffed or
// called.
pub fn Viewer.send_to(edit self, pup: Family) {
  nose = @her().nose()
  way = @twin.pups.all[pup].body.at - nose
  @steer(nose + way * min(3.8 / way.length(), 1))
  @play_until(colony => colony.mothers.guided_ashore()?.errand is some(:waiting | :nursing))
}

// Guides her to her pup, as a viewer who knew where it was could.
pub fn Viewer.reunite(edit self) {
  while not @her().is_with_pup() { @send_to(@her().id()) }
}

// Drags from one whole pixel to another.
pub fn Viewer.drag(edit self, from: Vec2, to: Vec2) {
  (start, end) = (from.to_f64(), to.to_f64())
  @tab.point_at(css("canvas"), start.x, start.y)
  @tab.pointer_down()
  @tab.point_at(css("canvas"), end.x, end.y)
  @tab.pointer_up()
  @move_lens(Motion { x: end.x, y: end.y, dx: end.x - start.x, dy: end.y - start.y })
}

// Drags until a place is `offset` meters from the window's middle, or the beach ends. Each stroke
// starts where no window has a panel or an arrow.
pub fn Viewer.drag_until(edit self, place: Vec2, offset: Vec2) {
  from = whole(@lens.window * vec2(0.3, 0.5))
  way = @pixel_of(@lens.center + offset) - @pixel_of(place)
  strokes = (way / @lens.window / vec2(0.28, 0.45)).max_abs_component().ceil()
  for k in 0..strokes.to_int_clamped() {
    @drag(from, from + whole(way * F32(k + 1) / strokes) - whole(way * F32(k) / strokes))
  }
}

// An arrow key moves the view by a tenth of the window, and + doubles what's in it.
pub fn Viewer.press_view_key(edit self, key: Str) {
  @tab.press(key)
  (middle, tenth) = (@middle().to_f64(), @lens.window.to_f64() / 10.0)
  still = Motion { x: middle.x, y: middle.y }
  @move_lens(match key {
    "left" => Motion { ..still, dx: tenth.x }
    "down" => Motion { ..still, dy: -tenth.y }
    "+" => Motion { ..still, scale: 2.0 }
    else => panic("the twin doesn't know that key")
  })
}

// With no card, the view can't go back out to where it was.
fn Viewer.move_lens(edit self, motion: Motion) {
  @lens.move(motion)
  if @followed is none { @lens.draw_in_bounds() }
  if motion.scale == 1.0 { @is_dragged = true } else { @is_zoomed = true }
}

pub fn Viewer.zoom_all_the_way_out(edit self) {
  for _ in 0..6 { @turn_wheel(2000.0) }
}

// Drags a place that's in view to the middle, and zooms all the way in on it.
pub fn Viewer.zoom_in_on(edit self, place: Vec2) {
  @drag(whole(@pixel_of(place)), whole(@middle()))
  for _ in 0..6 { @turn_wheel(-2000.0) }
}

// Turns the wheel until the window is this many meters across, to half a percent.
pub fn Viewer.zoom_until(edit self, across: F32) {
  for _ in 0..20 {
    dy = F64((across / @lens.view().size.x).ln() * 100).round()
    if dy == 0.0 { return }
    @turn_wheel(dy)
  }

  panic("the view won't zoom that far")
}

// The pointer is at the window's middle, and a negative amount zooms in.
fn Viewer.turn_wheel(edit self, dy: F64) {
  @tab.scroll_by(css("canvas"), 0.0, dy)
  middle = @middle().to_f64()
  @move_lens(gestures.wheel(PointerEvent { x: middle.x, y: middle.y, dy }, always_zooms: true))
}

// What a screen reader calls each arrow.
pub fn Viewer.arrows(self) -> List<Text> {
  List.filled_by(@tab.count(css(".arrow")), k => @tab.name_of(css(".arrow:nth-of-type({k + 1})")))
}

pub fn Viewer.color_at(self, place: Vec2) -> TestColor {
  @tab.color_at(css("canvas"), F64(@pixel_of(place).x), F64(@pixel_of(place).y))
}

// Places at the middles of pixels, in two rows across the window's left half.
pub fn Viewer.sample_places(self) -> List<Vec2> {
  List.filled_by(24, k => {
    share = vec2(0.03 + F32(k % 12) * 0.04, 0.4 + F32(k / 12) * 0.3)
    @lens.place_under(whole(@lens.window * share) + 0.5)
  })
}

pub fn Viewer.pixel_of(self, place: Vec2) -> Vec2 {
  (place - @lens.view().top_left) / @lens.view().size * @lens.window
}

pub fn Viewer.sees(self, place: Vec2) -> Bool { is_in_view(@lens, place) }

// This leaves out the edges, where the page's panels would get in the way of a drag.
fn is_in_view(lens: Camera, place: Vec2) -> Bool {
  off_center = ((place - lens.center) / lens.view().size).abs()
  off_center.x < 0.42 and off_center.y < 0.34
}

fn Viewer.middle(self) -> Vec2 { @lens.window / 2 }

fn whole(pixel: Vec2) -> Vec2 { pixel.map(x => x.round()) }
