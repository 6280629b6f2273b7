// Who's on the card, and what the page says of her. No other file keeps track of that.
import ./arrows { Arrow }
import ./colony/world { World }
import ./framing
import ./layout { Layout }
import ./rules/family { Family }
import ./rules/turns { Turns }
import ./story { Story }

var round = Turns()

pub live family = @round.followed

// These are worked out from `family` at each frame. The story says whether she's guided.
pub var told: Story? = none
pub var pointing: List<Arrow> = []

pub fn open(id: Family) {
  @round.follow(id)
  framing.follow_again()
}

// Goes on to one of the mothers who are `coming`, which has the nearest first.
pub fn pass_on(coming: [Family]) {
  @round.pass_on(coming)
  framing.follow_again()
}

pub fn close() { @round = Turns() }

pub fn refresh(colony: World, panels: Layout) {
  @told = @family.map(id => Story.of(colony, id))
  @pointing = @family.map(id => arrows.of_family(colony, id, framing.lens, panels.boxes())) else []
}
