// The viewer's visit to the beach: what they've asked for, and the loop that runs the colony.
import browser
import gpu
import graphics
import shading { Vec2, vec2 }
import extra/gestures { Motion }
import ./camera { Camera }
import ./colony/world { World, step_seconds }
import ./paint/scene

// A hidden tab gets no frames, so the colony catches up by no more than this many seconds.
const longest_gap: F32 = 0.26

pub type Tool = surf | bull

data Tap { tool: Tool, place: Vec2 }

pub var has_gpu: Bool? = none
pub var tool = Tool.surf

var lens = Camera()
var taps: List<Tap> = []

pub fn choose(chosen: Tool) { @tool = chosen }

pub fn move_camera(motion: Motion) { @lens.move(motion) }

pub fn tap(x: F64, y: F64) {
  @taps.push(Tap { tool: @tool, place: @lens.place_under(vec2(F32(x), F32(y))) })
}

// A browser may take its GPU away, as after a long sleep, and then have none for a while.
task find_gpu {
  loop {
    @has_gpu = await gpu.start()
    if @has_gpu == true {
      await gpu.lost()
      @has_gpu = none
    }

    await sleep(2s)
  }
}

// Nothing is kept on the GPU from one frame to the next, so the colony outlasts its loss.
pub fn play(canvas: HTMLCanvasElement) {
  var colony = World.under_way(), unspent = step_seconds / 4
  var last_frame = await Window.next_frame()
  loop {
    now = await Window.next_frame()
    seconds = min(F32((now - last_frame) / 1000.0), longest_gap)
    last_frame = now
    if @has_gpu != true { continue }

    carry_out_taps(edit colony)
    unspent += seconds
    while unspent >= step_seconds {
      colony.step(step_seconds)
      unspent -= step_seconds
    }

    show(colony, canvas)
  }
}

fn carry_out_taps(edit colony: World) {
  if @taps.is_empty() { return }

  for one in replace(edit @taps, []) {
    match one.tool {
      :surf => colony.send_surf(one.place)
      :bull => colony.send_bull(one.place)
    }
  }
}

fn show(colony: World, canvas: HTMLCanvasElement) {
  graphics.resize_to_display(canvas)
  @lens.resize(vec2(F32(canvas.client_width), F32(canvas.client_height)))
  scene.draw(canvas, colony, @lens.view())
}
