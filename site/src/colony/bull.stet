// A bull, who sleeps until he's sent somewhere, and then goes through whatever is in his way.
import shading { Vec2, direction }
import ./beach
import ./body { Body, Gait }

const lumber = Gait { speed: 2.5, turning: 1.5 }

pub const bellow_seconds: F32 = 1.5

// He makes for his goal for at most `patience` more seconds.
pub data Bull {
  body: Body,
  goal: Vec2? = none,
  patience: F32 = 0,
  since_bellow: F32 = bellow_seconds,
}

pub fn Bull.new(at: Vec2) -> Bull {
  Bull { body: Body { at, facing: direction(at.x), bend: 0.4 } }
}

// Another bull may have the spot and nowhere to give way to. So he allows for the walk, and for
// getting around a boulder, and then lies down wherever he is.
pub fn Bull.send_to(edit self, place: Vec2) {
  goal = footing(place)
  (@goal, @patience) = (goal, (goal - @body.at).length() / 2 + 12)
  if @since_bellow >= bellow_seconds { @since_bellow = 0 }
}

pub fn Bull.step(edit self, seconds: F32) {
  @since_bellow += seconds
  goal = @goal else return @body.halt(seconds)

  // He heaves himself along, in lunges.
  heave = 1 + (@body.stride * 3).sin() * 0.45
  @body.walk_toward(goal, Gait { ..lumber, speed: lumber.speed * heave }, seconds)
  @body.at = beach.off_boulders(@body.at, 0.8)
  @patience -= seconds
  if @patience < 0 or @body.is_within(0.7, goal) { @goal = none }
}

// Bulls who meet shoulder each other aside.
pub fn keep_apart(edit bulls: [Bull], seconds: F32) {
  for other, other_at in bulls.map(one => one.body.at) {
    for k, edit one in bulls {
      if k != other and one.body.is_within(2.6, other_at) {
        one.body.push_within(one.body.overlap(other_at, 2.6) * (3 * seconds), footing)
      }
    }
  }
}

fn footing(at: Vec2) -> Vec2 { beach.off_boulders(beach.on_sand(at), 0.8) }
