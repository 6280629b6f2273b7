// The viewer's visit to the beach: what they've asked for, and the loop that runs the colony.
import browser
import gpu
import graphics
import page
import shading { Vec2, vec2 }
import extra/gestures { Motion }
import ./arrows { Arrow }
import ./camera { Camera }
import ./clearing { Clearing }
import ./colony/world { World, step_seconds }
import ./edge { Box }
import ./following
import ./game { Game }
import ./paint/scene
import ./rules/turns { Turns }
import ./story { Census, Story }

// A hidden tab gets no frames, so the colony catches up by no more than this many seconds.
const longest_gap: F32 = 0.26

pub type Tool = surf | bull | follow | guide

// Why a tap was refused.
pub type Refusal = sea_spent | ruled_out

// The loop owns the colony, so handlers leave their requests for it.
type Request = tap(tool: Tool, place: Vec2) | newcomer | start_guiding | hand_back

// How the camera keeps up with the followed family, where `both` is a guided mother and her
// earshot. A zoom or a drag takes that much control back.
type Tracking = both | mother | off

// How many tenths of a second the colony has run when a visit opens. It's a port so that a test can
// open on an emptier beach.
pub port Opening {
  tenths() -> Int
}

pub data OneMinuteIn {}

pub OneMinuteIn is Opening {
  fn tenths(self) -> Int { world.opening_tenths }
}

pub var has_gpu: Bool? = none
pub var tool = Tool.surf
pub var is_paused = false
pub var refusal: Refusal? = none
pub var census = Census {}
pub var told: Story? = none
pub var pointing: List<Arrow> = []

var lens = Camera()
var tracking = Tracking.off
var round = Turns()
var requests: List<Request> = []

pub live window_size = @lens.window

pub fn toggle_pause() { @is_paused = not @is_paused }

pub fn choose(chosen: Tool) {
  @tool = chosen
  @refusal = none
  match chosen {
    :surf | :bull => {}
    :follow => {
      @requests.push(:hand_back)
      if @round.followed is none { follow_newcomer() }
    }
    :guide => @requests.push(:start_guiding)
  }
}

pub fn follow_newcomer() { @requests.push(:newcomer) }

pub fn stop_following() {
  @round = Turns()
  @requests.push(:hand_back)
}

// Undoes any drag or zoom. This leaves no request for the loop, so it can't touch the colony.
pub fn come_back() {
  claim identical(@requests, old @requests) and @is_paused == old @is_paused

  if @round.followed is not none { @tracking = :both }
}

pub fn move_camera(motion: Motion) {
  @lens.move(motion)
  @tracking = if motion.scale == 1.0 or @tracking == :off { :off } else { :mother }
}

// `x` and `y` are pixels of the window.
pub fn use_tool(used: Tool, x: F64, y: F64) {
  @requests.push(:tap(used, @lens.place_under(vec2(F32(x), F32(y)))))
}

// A browser may take its GPU away, as after a long sleep, and then have none for a while.
task find_gpu {
  loop {
    @has_gpu = await gpu.start()
    if @has_gpu == true {
      await gpu.lost()
      @has_gpu = none
    }

    await sleep(2s)
  }
}

// Nothing is kept on the GPU from one frame to the next, so the colony outlasts its loss.
pub fn play(canvas: HTMLCanvasElement) {
  var colony = World.under_way(tenths: Opening.tenths()), unspent = step_seconds / 4
  var last_frame = await Window.next_frame()
  loop {
    now = await Window.next_frame()
    seconds = min(F32((now - last_frame) / 1000.0), longest_gap)
    last_frame = now
    if @has_gpu != true { continue }

    while not @requests.is_empty() { grant(@requests.remove(0), edit colony) }
    if not @is_paused { unspent += seconds }
    while unspent >= step_seconds {
      colony.step(step_seconds)
      unspent -= step_seconds
    }

    if @round.followed is some(id) { colony.note_followed(id) }
    keep_up(colony, seconds)
    show(colony, canvas)
  }
}

// Only a game that's under way has a mother to steer. But the card of one that's over is still
// Guide's, so from there too Another goes on to the next game.
fn grant(request: Request, edit colony: World) {
  game = Game.of(colony)
  match request {
    :tap(:surf, place) => send_surf(place, edit colony)
    :tap(:bull, place) => colony.send_bull(place)
    :tap(:follow, place) => follow_family_at(place, edit colony)
    :tap(:guide, _) | :start_guiding if game != :under_way => guide_next(edit colony)
    :tap(:guide, place) => if colony.steer(place) { refuse(:ruled_out) }
    :start_guiding => {}
    :newcomer if game != :off => guide_next(edit colony)
    :newcomer => {
      @round.pass_on(following.newcomers(colony, @lens.center))
      @tracking = :both
    }
    :hand_back => {
      if game == :under_way { @tracking = :both }
      colony.hand_back()
    }
  }
}

fn send_surf(place: Vec2, edit colony: World) {
  if not colony.send_surf(place) { return refuse(:sea_spent) }
  if @refusal == :sea_spent { @refusal = none }
}

// This goes by the viewer's clock, since the colony's stops while it's paused.
action refuse(why: Refusal) {
  restart if running

  @refusal = why
  await sleep(2s)
  @refusal = none
}

fn follow_family_at(place: Vec2, edit colony: World) {
  colony.hand_back()
  id = following.family_at(colony, place) else {
    @round = Turns()
    return
  }

  @round.follow(id)
  @tracking = :both
  colony.summon_mother(id)
}

fn guide_next(edit colony: World) {
  colony.guide_next()
  @round.follow(colony.mothers.guided() else return)
  @tracking = :both
}

fn keep_up(colony: World, seconds: F32) {
  id = @round.followed else return
  if Game.of(colony) == :under_way { return keep_up_with_guided(colony, seconds) }

  (mother_at, pup_at) = following.places(colony, id)
  match @tracking {
    :both => @lens.frame(mother_at, pup_at, seconds)
    :mother => @lens.glide_to(mother_at, seconds)
    :off => {}
  }
}

// The view stays where it is until she lands, and never goes by where her pup is.
fn keep_up_with_guided(colony: World, seconds: F32) {
  nose = colony.mothers.guided_ashore()?.nose() else return
  match @tracking {
    :both => @lens.frame_around(nose, following.guiding_radius, seconds)
    :mother => @lens.glide_to(nose, seconds, radius: following.guiding_radius)
    :off => {}
  }
}

fn show(colony: World, canvas: HTMLCanvasElement) {
  graphics.resize_to_display(canvas)
  fit_lens(vec2(F32(canvas.client_width), F32(canvas.client_height)), Game.of(colony))
  scene.draw(canvas, colony, @round.followed, @lens.view())
  @census = Census.of(colony)
  @told = @round.followed.map(id => Story.of(colony, id))
  @pointing = @round.followed.map(id => arrows.of_family(colony, id, @lens, panel_boxes())) else []
}

// The title has no size while it gives way to the card.
fn panel_boxes() -> List<Box> {
  ["header", "aside", ".hint", ".tools"]
    .filter_map(selector => page.rect(selector))
    .filter(rect => rect.width > 0.0)
    .map(rect => Box {
      left: rect.x.floor().to_int_clamped(),
      top: rect.y.floor().to_int_clamped(),
      right: (rect.x + rect.width).ceil().to_int_clamped(),
      bottom: (rect.y + rect.height).ceil().to_int_clamped(),
    })
}

fn fit_lens(window: Vec2, game: Game) {
  // A refusal may take fewer lines than the hint, and the view isn't to move for that.
  if game == :under_way and @refusal is not none and window == @lens.window { return }

  clear = find_clearing()
  @lens.resize(window, clearing: clear)

  // With no card there's nothing to come back to, so the bounds close in behind the view.
  if clear == :whole { @lens.draw_in_bounds() }
}

// In a short window, style.css puts the card beside the hint and the tools. In any other, it's
// above them, and reaches lower than the title.
fn find_clearing() -> Clearing {
  card = page.rect("aside") else return :whole
  footer = page.rect("footer") else return :whole
  if footer.x + footer.width > card.x {
    :band(F32(card.y + card.height), F32(footer.y))
  } else {
    :corner(vec2(F32(card.x), F32(footer.y)))
  }
}
