// The keyboard, and the help that lists it.
import extra/gestures
import widgets/dialog
import widgets/shortcuts { Command }
import ./controls { Tool }
import ./framing

type Action = use(Tool) | another | come_back | pause | help

const all: List<Command<Action>> = [
  Command { id: :use(:surf), label: "Send surf to the middle of the view", keys: "s" },
  Command { id: :use(:bull), label: "Send a bull there", keys: "b" },
  Command { id: :use(:follow), label: "Follow the mother or pup that's there", keys: "m" },
  Command { id: :use(:guide), label: "Guide a mother, or send her there", keys: "g" },
  Command { id: :another, label: "Follow or guide another mother", keys: "f" },
  Command { id: :come_back, label: "Come back to the family on the card", keys: "c" },
  Command { id: :pause, label: "Pause or play", keys: "p" },
  Command { id: :help, label: "Show this", keys: "?" },
]

// Whatever a tap can do, a key can do in the middle of the view.
expect Tool.all.all(tool => all.any(command => command.id == :use(tool) and command.keys != ""))

var listener = shortcuts.Listener()
var shows_help = false

pub fn show_help() { @shows_help = true }

pub fn press(event: KeyEvent) {
  middle = framing.window_size.to_f64() / 2.0
  match @listener.press(event, all) {
    some(:use(tool)) => controls.use_tool(tool, middle.x, middle.y)
    some(:another) => controls.ask_for_another()
    some(:come_back) => controls.come_back()
    some(:pause) => controls.toggle_pause()
    some(:help) => show_help()
    none => {
      // No button has a use for the arrows, so they move the view wherever the focus is.
      anywhere = KeyEvent { ..event, target_is_self: true }
      framing.move_by_hand(gestures.key(anywhere, middle.x * 2.0, middle.y * 2.0) else return)
    }
  }
}

pub view Help() {
  if @shows_help {
    <dialog.Dialog aria-label="About this beach" on.close={@shows_help = false}>
      // Otherwise the focus would start at the button, and scroll all this out of sight.
      <h2 tabindex="-1" autofocus>"One Pup Among Thousands"</h2>
      <p>
        "A fur seal comes back from the sea full of milk, and it's all for one pup. She goes to where they last met, and calls. The ring's color is her pitch, and its dots and dashes are her rhythm."
      </p>
      <p>
        "Any pup with a voice like hers answers, so she has to sniff each one. When she finds her own, the sand turns warm."
      </p>
      <p>
        "With Guide, you do the listening. Tap the ring that has just the color, dots and dashes on her card, and she sniffs that pup. If none has, tap the sand, and she calls from there. She has 75 seconds before she must rest and start over."
      </p>
      <p>"Drag or use the arrow keys to look around. Scroll, pinch, or press + and - to zoom."</p>
      <p>
        "If the mother on the card or her pup is out of view, an arrow at the edge says which way and how far. Hers has her call's color, and the pup's is gold, though with Guide you have to find the pup first. Tap an arrow, or press C, and the view follows again."
      </p>
      <shortcuts.Sheet commands={all}/>
      <button class="primary" on.click={@shows_help = false}>"Back to the beach"</button>
    </dialog.Dialog>
  }
}
