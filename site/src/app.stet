// The page: it passes on the viewer's gestures, and draws the beach on each frame.
import browser
import gpu
import graphics
import shading { Vec2, vec2 }
import extra/gestures
import ./camera { Camera }
import ./colony/world { World, step_seconds }
import ./paint/scene

// A hidden tab gets no frames, so the colony catches up by no more than this many seconds.
const longest_gap: F32 = 0.26

var screen: HTMLCanvasElement? = none
var has_gpu: Bool? = none
var pointers = gestures.Pointers.new()
var lens = Camera()
var taps: List<Vec2> = []

// A browser may take its GPU away, as after a long sleep, and then have none for a while.
task find_gpu {
  loop {
    @has_gpu = await gpu.start()
    if @has_gpu == true {
      await gpu.lost()
      @has_gpu = none
    }

    await sleep(2s)
  }
}

task play {
  run while @has_gpu == true and @screen is some(canvas)

  var colony = World.under_way(), unspent = step_seconds / 4
  var last_frame = await Window.next_frame()
  loop {
    now = await Window.next_frame()

    unspent = min(unspent + F32((now - last_frame) / 1000.0), longest_gap)
    last_frame = now
    for place in replace(edit @taps, []) { colony.send_surf(place) }
    while unspent >= step_seconds {
      colony.step(step_seconds)
      unspent -= step_seconds
    }

    graphics.resize_to_display(canvas)
    @lens.resize(vec2(F32(canvas.client_width), F32(canvas.client_height)))
    scene.draw(canvas, colony, @lens.view())
  }
}

view Page() {
  <main class="dark">
    <canvas
      role="img"
      aria-label="A beach packed with fur seal pups, where mothers call and search for their own."
      on.mount={@screen = element}
      on.pointerdown={@pointers.press(event)}
      on.pointermove={if @pointers.move(event) is some(motion) { @lens.move(motion) }}
      on.pointerup={
        if @pointers.lift(event) {
          @taps.push(@lens.place_under(vec2(F32(event.x), F32(event.y))))
        }
      }
      on.pointercancel={@pointers.cancel(event)}
      on.wheel.prevent={@lens.move(gestures.wheel(event, always_zooms: true))}
    ></canvas>
    if @has_gpu == false { <p class="alert">"This page needs WebGPU."</p> }
  </main>
}
