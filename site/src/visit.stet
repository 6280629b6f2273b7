// The viewer's visit to the beach: the loop that runs the colony and shows it.
import browser
import graphics
import shading { vec2 }
import ./card
import ./colony/world { World, step_seconds }
import ./controls
import ./device
import ./framing
import ./game { Game }
import ./layout { Layout }
import ./paint/scene
import ./story { Census }

// A hidden tab gets no frames, so the colony catches up by no more than this many seconds.
const longest_gap: F32 = 0.26

// How many tenths of a second the colony has run when a visit opens. It's a port so that a test can
// open on an emptier beach.
pub port Opening {
  tenths() -> Int
}

pub data OneMinuteIn {}

pub OneMinuteIn is Opening {
  fn tenths(self) -> Int { world.opening_tenths }
}

pub var census = Census {}

// Nothing is kept on the GPU from one frame to the next, so the colony outlasts its loss.
pub fn play(canvas: HTMLCanvasElement) {
  var colony = World.under_way(tenths: Opening.tenths()), unspent = step_seconds / 4
  var last_frame = await Window.next_frame()
  loop {
    now = await Window.next_frame()
    seconds = min(F32((now - last_frame) / 1000.0), longest_gap)
    last_frame = now
    if device.has_gpu != true { continue }

    controls.grant_requests(edit colony)
    if not controls.is_paused { unspent += seconds }
    while unspent >= step_seconds {
      colony.step(step_seconds)
      unspent -= step_seconds
    }

    if card.family is some(id) { framing.keep_up(colony, id, seconds) }
    show(edit colony, canvas)
  }
}

fn show(edit colony: World, canvas: HTMLCanvasElement) {
  graphics.resize_to_display(canvas)
  window = vec2(F32(canvas.client_width), F32(canvas.client_height))

  // The panels only matter from the frame that opens a card to the one that takes it down.
  panels = if card.family is none and card.told is none { Layout {} } else { Layout.measure() }

  // A refusal may take fewer lines than the hint, and Guide's view isn't to move for that.
  holds_still = Game.of(colony) == :under_way and controls.refusal is not none
  if not holds_still or window != framing.lens.window { framing.fit(window, panels) }

  draw(edit colony, canvas)
  @census = Census.of(colony)
  card.refresh(colony, panels)
}

// Guide is only fair if the colony hears of every gold ring, so that it can pass over that mother.
// So it's told here, of the very card and colony that are drawn. Before the frame's requests or
// steps, it would miss a card that has just opened, or a mother who has just reached the sea.
fn draw(edit colony: World, canvas: HTMLCanvasElement) {
  if card.family is some(id) { colony.note_followed(id) }
  scene.draw(canvas, colony, card.family, framing.lens.view())
}
