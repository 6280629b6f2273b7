// Steering the camera, by hand or after the family on the card.
import shading { Vec2 }
import extra/gestures { Motion }
import ./camera { Camera }
import ./colony/world { World }
import ./following
import ./game { Game }
import ./layout { Layout }
import ./rules/family { Family }

// What the camera does by itself to keep up. The viewer takes the zoom from it by zooming, and
// everything by dragging.
type Tracking = pan_and_zoom | pan_only | off

pub var lens = Camera()
var tracking = Tracking.off

pub live window_size = @lens.window

pub fn move_by_hand(motion: Motion) {
  @lens.move(motion)
  @tracking = if motion.scale == 1.0 or @tracking == :off { :off } else { :pan_only }
}

// Undoes any drag or zoom.
pub fn follow_again() { @tracking = :pan_and_zoom }

pub fn keep_up(colony: World, id: Family, seconds: F32) {
  if Game.of_mother(colony, id) == :under_way { return keep_up_with_guided(colony, seconds) }

  (mother_at, pup_at) = following.places(colony, id)
  match @tracking {
    :pan_and_zoom => @lens.frame(mother_at, pup_at, seconds)
    :pan_only => @lens.glide_to(mother_at, seconds)
    :off => {}
  }
}

// The view stays where it is until she lands, and never goes by where her pup is.
fn keep_up_with_guided(colony: World, seconds: F32) {
  nose = colony.mothers.guided_ashore()?.nose() else return
  match @tracking {
    :pan_and_zoom => @lens.frame_around(nose, following.guiding_radius, seconds)
    :pan_only => @lens.glide_to(nose, seconds, radius: following.guiding_radius)
    :off => {}
  }
}

pub fn fit(window: Vec2, panels: Layout) {
  @lens.resize(window, clearing: panels.clearing())

  // With no card there's nothing to come back to, so the bounds close in behind the view.
  if panels.card is none { @lens.draw_in_bounds() }
}
