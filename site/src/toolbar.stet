// The buttons along the bottom, which choose what a tap on the beach does.
import icons { Icon }
import ./card
import ./commands
import ./controls { Refusal, Tool }

table hint(tool: Tool) -> Str {
  :surf   => "Tap the beach to send a wave."
  :bull   => "Tap the beach, and the nearest bull will barge over."
  :follow => "Tap any mother or pup to follow that family."
  :guide  => "Tap a ring that matches her call, or sand to call again."
}

table reason(refusal: Refusal) -> Str {
  :sea_spent => "The sea is spent. Wait for a wave to run out."
  :ruled_out => "She has ruled that one out."
}

pub view Toolbar() {
  <footer>
    <p class="hint">
      // This stays when it's empty, since a screen reader may miss a status that has just appeared.
      <span role="status">
        if controls.refusal is some(why) { {reason(why)} }
      </span>
      if controls.refusal is none {
        if controls.tool == :guide and card.told?.game != :under_way {
          "Tap the beach to guide the next mother to her pup."
        } else {
          {hint(controls.tool)}
        }
        <span class="wide-only">" Drag to look around, and scroll to zoom."</span>
      }
    </p>
    <div class="glass tools" role="group" aria-label="Tools">
      <ToolButton tool={:surf} icon={icons.waves} label="Surf"/>
      <ToolButton tool={:bull} icon={icons.footprints} label="Bull"/>
      <ToolButton tool={:follow} icon={icons.binoculars} label="Follow"/>
      <ToolButton tool={:guide} icon={icons.ear} label="Guide"/>
      <IconButton
        icon={if controls.is_paused { icons.play } else { icons.pause }}
        label={if controls.is_paused { "Play" } else { "Pause" }}
        on.click={controls.toggle_pause()}
      />
      <IconButton icon={icons.info} label="About" on.click={commands.show_help()}/>
    </div>
  </footer>
}

view ToolButton(tool: Tool, icon: icons.Drawing, label: Str) {
  <button class="ghost" aria-pressed={controls.tool == tool} on.click={controls.choose(tool)}>
    <Icon name={icon}/>{label}
  </button>
}

view IconButton(icon: icons.Drawing, label: Str, ...button) {
  <button class="ghost icon" aria-label={label} data-tip={label} ...><Icon name={icon}/></button>
}
