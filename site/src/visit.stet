// The viewer's visit to the beach: what they've asked for, and the loop that runs the colony.
import browser
import graphics
import shading { Vec2, vec2 }
import ./arrows { Arrow }
import ./colony/world { World, step_seconds }
import ./device
import ./following
import ./framing
import ./game { Game }
import ./layout { Layout }
import ./paint/scene
import ./rules/turns { Turns }
import ./story { Census, Story }

// A hidden tab gets no frames, so the colony catches up by no more than this many seconds.
const longest_gap: F32 = 0.26

pub type Tool = surf | bull | follow | guide

// Why a tap was refused.
pub type Refusal = sea_spent | ruled_out

// The loop owns the colony, so handlers leave their requests for it.
type Request = tap(tool: Tool, place: Vec2) | newcomer | start_guiding | hand_back

// How many tenths of a second the colony has run when a visit opens. It's a port so that a test can
// open on an emptier beach.
pub port Opening {
  tenths() -> Int
}

pub data OneMinuteIn {}

pub OneMinuteIn is Opening {
  fn tenths(self) -> Int { world.opening_tenths }
}

pub var tool = Tool.surf
pub var is_paused = false
pub var refusal: Refusal? = none
pub var census = Census {}
pub var told: Story? = none
pub var pointing: List<Arrow> = []

var round = Turns()
var requests: List<Request> = []

pub fn toggle_pause() { @is_paused = not @is_paused }

pub fn choose(chosen: Tool) {
  @tool = chosen
  @refusal = none
  match chosen {
    :surf | :bull => {}
    :follow => {
      @requests.push(:hand_back)
      if @round.followed is none { follow_newcomer() }
    }
    :guide => @requests.push(:start_guiding)
  }
}

pub fn follow_newcomer() { @requests.push(:newcomer) }

pub fn stop_following() {
  @round = Turns()
  @requests.push(:hand_back)
}

// Undoes any drag or zoom. This leaves no request for the loop, so it can't touch the colony.
pub fn come_back() {
  claim identical(@requests, old @requests) and @is_paused == old @is_paused

  if @round.followed is not none { framing.follow_again() }
}

// `x` and `y` are pixels of the window.
pub fn use_tool(used: Tool, x: F64, y: F64) {
  @requests.push(:tap(used, framing.lens.place_under(vec2(F32(x), F32(y)))))
}

// Nothing is kept on the GPU from one frame to the next, so the colony outlasts its loss.
pub fn play(canvas: HTMLCanvasElement) {
  var colony = World.under_way(tenths: Opening.tenths()), unspent = step_seconds / 4
  var last_frame = await Window.next_frame()
  loop {
    now = await Window.next_frame()
    seconds = min(F32((now - last_frame) / 1000.0), longest_gap)
    last_frame = now
    if device.has_gpu != true { continue }

    while not @requests.is_empty() { grant(@requests.remove(0), edit colony) }
    if not @is_paused { unspent += seconds }
    while unspent >= step_seconds {
      colony.step(step_seconds)
      unspent -= step_seconds
    }

    if @round.followed is some(id) { framing.keep_up(colony, id, seconds) }
    show(edit colony, canvas)
  }
}

// Only a game that's under way has a mother to steer. But the card of one that's over is still
// Guide's, so from there too Another goes on to the next game.
fn grant(request: Request, edit colony: World) {
  game = Game.of(colony)
  match request {
    :tap(:surf, place) => send_surf(place, edit colony)
    :tap(:bull, place) => colony.send_bull(place)
    :tap(:follow, place) => follow_family_at(place, edit colony)
    :tap(:guide, _) | :start_guiding if game != :under_way => guide_next(edit colony)
    :tap(:guide, place) => if colony.steer(place) { refuse(:ruled_out) }
    :start_guiding => {}
    :newcomer if game != :off => guide_next(edit colony)
    :newcomer => {
      @round.pass_on(following.newcomers(colony, framing.lens.center))
      framing.follow_again()
    }
    :hand_back => {
      if game == :under_way { framing.follow_again() }
      colony.hand_back()
    }
  }
}

fn send_surf(place: Vec2, edit colony: World) {
  if not colony.send_surf(place) { return refuse(:sea_spent) }
  if @refusal == :sea_spent { @refusal = none }
}

// This goes by the viewer's clock, since the colony's stops while it's paused.
action refuse(why: Refusal) {
  restart if running

  @refusal = why
  await sleep(2s)
  @refusal = none
}

fn follow_family_at(place: Vec2, edit colony: World) {
  colony.hand_back()
  id = following.family_at(colony, place) else {
    @round = Turns()
    return
  }

  @round.follow(id)
  framing.follow_again()
  colony.summon_mother(id)
}

fn guide_next(edit colony: World) {
  colony.guide_next()
  @round.follow(colony.mothers.guided() else return)
  framing.follow_again()
}

fn show(edit colony: World, canvas: HTMLCanvasElement) {
  graphics.resize_to_display(canvas)
  window = vec2(F32(canvas.client_width), F32(canvas.client_height))

  // The panels only matter from the frame that opens a card to the one that takes it down.
  panels = if @round.followed is none and @told is none { Layout {} } else { Layout.measure() }

  // A refusal may take fewer lines than the hint, and a guided mother's view isn't to move for
  // that.
  holds_still = Game.of(colony) == :under_way and @refusal is not none
  if not holds_still or window != framing.lens.window { framing.fit(window, panels) }

  draw(edit colony, canvas)
  @census = Census.of(colony)
  @told = @round.followed.map(id => Story.of(colony, id))
  @pointing =
    @round.followed.map(id => arrows.of_family(colony, id, framing.lens, panels.boxes())) else []
}

// Guide is only fair if the colony hears of every gold ring, so that it can pass over that mother.
// So it's told here, of the very card and colony that are drawn. Before the frame's requests or
// steps, it would miss a card that has just opened, or a mother who has just reached the sea.
fn draw(edit colony: World, canvas: HTMLCanvasElement) {
  if @round.followed is some(id) { colony.note_followed(id) }
  scene.draw(canvas, colony, @round.followed, framing.lens.view())
}
