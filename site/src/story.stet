// The words and figures that the page shows.
import ./colony/mother { Mother }
import ./colony/score { Result }
import ./colony/seeking
import ./colony/world { World }
import ./game { Game }
import ./rules/family { Family }
import ./rules/voice { Voice }

pub data Census { searching: Int = 0, nursing: Int = 0, reunions: Int = 0 }

pub fn Census.of(colony: World) -> Census {
  ashore = colony.mothers.ashore
  Census {
    searching: ashore.count(one => not one.is_with_pup() and one.errand != :leaving),
    nursing: ashore.count(one => one.errand == :nursing),
    reunions: colony.reunions.total,
  }
}

// `load` and `belly` are the milk in the mother and in the pup. The rest are for a game of Guide:
// how it stands, her clock while she has yet to smell her pup, and how well the viewer did.
pub data Story {
  id: Family,
  doing: Text,
  rejected: Int,
  load: Int,
  belly: Int,
  game: Game = :off,
  seconds_left: Int? = none,
  found: Text? = none,
  best_seconds: Int? = none,
}

pub fn Story.of(colony: World, id: Family) -> Story {
  (parent, game) = (colony.mothers.find(id), Game.of_mother(colony, id))
  result = if game == :off { none } else { colony.score.attempt?.result }
  Story {
    id,
    doing: if parent is some(one) { describe(one) } else { "She's far out at sea, fishing." },
    rejected: parent?.search.rejected.size else 0,
    load: colony.milk.loads[id],
    belly: colony.milk.bellies[id],
    game,
    seconds_left: if game == :under_way { seconds_left(parent) } else { none },
    found: result.map(describe_result),
    best_seconds: if result is none { none } else { colony.score.best_seconds },
  }
}

// Her clock doesn't start until she has landed and called.
fn seconds_left(parent: read Mother?) -> Int? {
  if parent is some(one) and one.is_with_pup() { return none }
  max(seeking.search_seconds - (parent?.searched else 0), 0).ceil().to_int_clamped()
}

fn describe_result(result: Result) -> Text {
  strangers = if result.strangers == 0 {
    "no strangers"
  } else {
    result.strangers.with_noun("stranger", "strangers")
  }

  "Found in {result.seconds} s, after {strangers}."
}

fn describe(one: Mother) -> Text {
  match one.errand {
    :returning => "She's making for the place where they last met."
    :calling if one.is_guided() => describe_guided_call(one.search.leads.size)
    :calling => describe_call(one.search.leads.size)
    :waiting if one.search.leads.is_empty() => "She waits. Where should she call?"
    :waiting => "She waits. Which one sounds like her?"
    :roaming(_) if one.is_guided() => "She goes to call from there."
    :roaming(_) => "Not here. She loops away to try again."
    :approaching(_) if one.is_guided() => "She goes up to the one that you chose."
    :approaching(_) => "That one sounded right. She goes closer."
    :sniffing(_) => "She sniffs it…"
    :resting => "No luck. She rests before a new search."
    :nursing => "It's hers! Her pup drinks."
    :napping => "They doze together."
    :leaving => "Her pup is fed, and she heads back to sea."
  }
}

fn describe_call(answers: Int) -> Text {
  match answers {
    0 => "She calls, and nobody new answers."
    1 => "She calls, and one new pup answers."
    else => "She calls, and {answers} new pups answer."
  }
}

// She hears them all afresh at each call, so they needn't be new.
fn describe_guided_call(rings: Int) -> Text {
  match rings {
    0 => "She calls, and has nobody to check."
    1 => "She calls, and has one pup to check."
    else => "She calls, and has {rings} pups to check."
  }
}

const openings: [Str; 16] = [
  "Ma", "Li", "So", "Ne", "Ka", "Ti", "Ro", "Ve", "Ula", "Mi", "Sa", "Io", "Bry", "Fe", "Ora", "Ze",
]

const middles: [Str; voice.pitch_count] = ["r", "n", "l", "v", "ss", "m", "nd", "th", "sk", "ll"]

const endings: [Str; 16] = [
  "a", "ie", "en", "ia", "y", "ette", "ina", "o", "is", "ara", "el", "una", "i", "ea", "ika", "ora",
]

// A mother is named for her voice, so no two share a name.
pub fn name(id: Family) -> Text {
  sound = Voice.of(id)
  "{openings[sound.rhythm % 16]}{middles[sound.pitch]}{endings[sound.rhythm / 16]}"
}
