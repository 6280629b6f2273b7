// What the viewer asks for, and how it's granted.
import shading { Vec2, vec2 }
import ./card
import ./colony/world { World }
import ./following
import ./framing
import ./game { Game }

pub type Tool = surf | bull | follow | guide

// Why a tap was refused.
pub type Refusal = sea_spent | ruled_out

// The loop owns the colony, so handlers leave their requests for its next frame.
type Request = tap(tool: Tool, place: Vec2) | another | start_guiding | hand_back

pub var tool = Tool.surf
pub var is_paused = false
pub var refusal: Refusal? = none

var requests: List<Request> = []

pub fn toggle_pause() { @is_paused = not @is_paused }

pub fn choose(chosen: Tool) {
  @tool = chosen
  @refusal = none
  match chosen {
    :surf | :bull => {}
    :follow => {
      @requests.push(:hand_back)
      if card.family is none { ask_for_another() }
    }
    :guide => @requests.push(:start_guiding)
  }
}

// `x` and `y` are pixels of the window.
pub fn use_tool(used: Tool, x: F64, y: F64) {
  @requests.push(:tap(used, framing.lens.place_under(vec2(F32(x), F32(y)))))
}

// Puts another mother on the card, to follow or to guide.
pub fn ask_for_another() { @requests.push(:another) }

pub fn close_card() {
  card.close()
  @requests.push(:hand_back)
}

// Undoes any drag or zoom. This leaves no request for the loop, so it can't touch the colony.
pub fn come_back() {
  claim identical(@requests, old @requests) and @is_paused == old @is_paused

  if card.family is not none { framing.follow_again() }
}

pub fn grant_requests(edit colony: World) {
  while not @requests.is_empty() { grant(@requests.remove(0), edit colony) }
}

// Only a game that's under way has a mother to steer. But the card of one that's over is still
// Guide's, so from there too Another goes on to the next game.
fn grant(request: Request, edit colony: World) {
  game = Game.of(colony)
  match request {
    :tap(:surf, place) => send_surf(place, edit colony)
    :tap(:bull, place) => colony.send_bull(place)
    :tap(:follow, place) => follow_family_at(place, edit colony)
    :tap(:guide, _) | :start_guiding if game != :under_way => guide_next(edit colony)
    :tap(:guide, place) => if colony.steer(place) { refuse(:ruled_out) }
    :start_guiding => {}
    :another if game != :off => guide_next(edit colony)
    :another => card.pass_on(following.newcomers(colony, framing.lens.center))
    :hand_back => {
      if game == :under_way { framing.follow_again() }
      colony.hand_back()
    }
  }
}

fn send_surf(place: Vec2, edit colony: World) {
  if not colony.send_surf(place) { return refuse(:sea_spent) }
  if @refusal == :sea_spent { @refusal = none }
}

// This goes by the viewer's clock, since the colony's stops while it's paused.
action refuse(why: Refusal) {
  restart if running

  @refusal = why
  await sleep(2s)
  @refusal = none
}

fn follow_family_at(place: Vec2, edit colony: World) {
  colony.hand_back()
  id = following.family_at(colony, place) else return card.close()
  card.open(id)
  colony.summon_mother(id)
}

fn guide_next(edit colony: World) {
  colony.guide_next()
  card.open(colony.mothers.guided() else return)
}
