// The page: the beach fills the window, and everything else floats over it.
import browser
import extra/gestures
import widgets/tooltips
import ./card
import ./colony/mothers { Mothers }
import ./colony/nursing
import ./colony/seeking
import ./colony/world { World }
import ./commands
import ./controls
import ./device
import ./framing
import ./rules/milk { Milk }
import ./rules/search { Search }
import ./panels { ArrowButton, FamilyCard, Title }
import ./toolbar { Toolbar }
import ./visit { OneMinuteIn, Opening }

with Opening = OneMinuteIn {}

// Whatever the viewer does, these are the only ways to the rules, so their claims cover every use.
claim never uses Milk.nurse except [nursing.step]
claim never uses Milk.refill except [Mothers.land_next]
claim never uses Milk.digest except [World.digest]
claim never uses Milk.new except [World.new]
claim never uses Search.sniff except [seeking.step]
claim never uses Search.new except [Mothers.land_next, seeking.rest]
claim never uses nursing.step except [mothers.run_errand]

view Page() {
  <main class="dark" on.keydown={commands.press(event)}>
    <Beach/>
    if device.has_gpu == false {
      <p class="alert">"This page needs WebGPU."</p>
    } else {
      <Title/>
      if card.told is some(told) {
        <FamilyCard told={told}/>
        for arrow in card.pointing { <ArrowButton arrow={arrow} id={told.id}/> }
      }
      <Toolbar/>
    }
    <commands.Help/>
    <tooltips.Tooltips/>
  </main>
}

view Beach() {
  var pointers = gestures.Pointers.new()

  <canvas
    role="img"
    aria-label="A beach packed with fur seal pups, where mothers call and search for their own."
    on.mount={await visit.play(element)}
    on.pointerdown={if event.button == 0 { @pointers.press(event) }}
    on.pointermove={if @pointers.move(event) is some(motion) { framing.move_by_hand(motion) }}
    on.pointerup={if @pointers.lift(event) { controls.use_tool(controls.tool, event.x, event.y) }}
    on.pointercancel={@pointers.cancel(event)}
    on.wheel.prevent={framing.move_by_hand(gestures.wheel(event, always_zooms: true))}
  ></canvas>
}
