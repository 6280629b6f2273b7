// A family's call, and which calls a pup mistakes for it.
import ./family { Family }

pub const pitch_count = 10
pub const beat_count = 8

pub type Pitch = Int where 0 <= it < pitch_count
pub type Beat = Int where 0 <= it < beat_count

// Each bit of `rhythm` is one beat, which is long if it's set and short if it isn't.
pub data Voice { pitch: Pitch, rhythm: u8 }

pub fn Voice.of(family: Family) -> Voice {
  Voice { pitch: family % pitch_count, rhythm: u8(family / pitch_count + 8) }
}

pub fn Voice.is_long(self, beat: Beat) -> Bool { (@rhythm >> beat) & 1 == 1 }

// A step in pitch is easier to hear than a wrong beat.
pub fn Voice.difference(self, other: Voice) -> Int {
  claim result == 2 * (@pitch - other.pitch).abs() + wrong_beats(self, other)
  claim (result == 0) == (self == other)

  2 * (@pitch - other.pitch).abs() + Int((@rhythm ^ other.rhythm).count_ones())
}

spec fn wrong_beats(a: Voice, b: Voice) -> Int {
  range_list(0, 8).count(beat => (a.rhythm >> beat) & 1 != (b.rhythm >> beat) & 1)
}

// A pup answers anything that sounds close enough, and a hungry one is less particular.
pub fn answers(pup: Family, caller: Family, is_hungry: Bool) -> Bool {
  spec difference = Voice.of(pup).difference(Voice.of(caller))
  claim result == (difference < 4 or (difference == 4 and is_hungry))
  claim if pup == caller { result }

  Voice.of(pup).difference(Voice.of(caller)) <= (if is_hungry { 4 } else { 3 })
}

pub proof fn no_two_families_sound_the_same(a: Family, b: Family) {
  claim (Voice.of(a) == Voice.of(b)) == (a == b)
}
