// The title with its counts, and the card and the arrows of the family that's being followed.
import icons { Icon }
import ./arrows { Arrow }
import ./controls
import ./edge
import ./paint/markers
import ./paint/rings
import ./rules/family { Family, family_count }
import ./rules/milk
import ./rules/voice { Voice, beat_count }
import ./story { Story }
import ./visit

pub view Title() {
  <header class="glass">
    <h1>"One Pup Among Thousands"</h1>
    <ul class="census">
      <li><b>{family_count.with_commas()}</b>" pups"</li>
      <li><b>{visit.census.searching}</b>" searching"</li>
      <li><b>{visit.census.nursing}</b>" nursing"</li>
      <li><b>{visit.census.reunions.with_commas()}</b>" reunions"</li>
    </ul>
  </header>
}

pub view FamilyCard(told: Story) {
  <aside class="glass" class.guided={told.game != :off}>
    <div class="who">
      <VoiceRing id={told.id}/>
      <h2>{story.name(told.id)}</h2>
      <button class="ghost small" on.click={controls.ask_for_another()}>"Another"</button>
      <button class="ghost small icon" aria-label="Stop following" on.click={controls.close_card()}>
        <Icon name={icons.x}/>
      </button>
    </div>
    <p class="doing">{told.doing}</p>
    if told.found is some(found) and told.best_seconds is some(best) {
      <p class="result"><b>{found}</b>" "<span>"Best: {best} s"</span></p>
    }
    <MilkBar label="Her milk" amount={told.load}/>
    <MilkBar label="In her pup" amount={told.belly}/>
    <ul class="legend">
      if told.seconds_left is some(seconds) {
        <li><Icon name={icons.timer}/><b role="timer">"{seconds} s left"</b></li>
      } else {
        <li><Icon name={icons.circle} class="own"/>"her pup"</li>
      }
      <li><Icon name={icons.diamond}/>"last met"</li>
      <li><Icon name={icons.x}/>"{told.rejected} ruled out"</li>
    </ul>
  </aside>
}

// Both bars have the same scale, so that one can be seen to gain what the other loses.
view MilkBar(label: Str, amount: Int) {
  <div class="milk">
    <span>{label}</span>
    <div><div style.width="{amount * 100 / milk.belly_size}%"></div></div>
    <b>"{amount.with_commas()} ml"</b>
  </div>
}

view VoiceRing(id: Family) {
  color = rings.color_of(id).to_srgb() * 255

  <svg
    class="voice"
    viewBox="-10 -10 20 20"
    role="img"
    aria-label="Her call"
    stroke="rgb({F64(color.r)} {F64(color.g)} {F64(color.b)})"
  >
    for beat in 0..beat_count * 2 {
      half = if Voice.of(id).is_long(beat % beat_count) { 0.8 } else { 0.01 }
      <line x1="8.5" x2="8.5" y1={-half} y2={half} transform="rotate({F64(beat) * 22.5})"/>
    }
  </svg>
}

// An arrow may appear just where a drag has ended, and a quick tap on it there still counts.
pub view ArrowButton(arrow: Arrow, id: Family) {
  (name, light) = match arrow.seal {
    :pup => (Text("Her pup"), markers.gold)
    :mother => (story.name(id), rings.color_of(id))
  }

  color = light.to_srgb() * 255
  box = edge.box_around(arrow.middle)

  <button
    class="plain arrow"
    aria-label="{name}, {arrow.meters} m away"
    style.left="{box.left}px"
    style.top="{box.top}px"
    style.width="{edge.side}px"
    style.height="{edge.side}px"
    style.color="rgb({F64(color.r)} {F64(color.g)} {F64(color.b)})"
    data-allow-double-press=""
    on.click={controls.come_back()}
  >
    <Icon name={icons.arrow_right} style.rotate="{F64(arrow.radians)}rad"/>
    "{arrow.meters} m"
  </button>
}
