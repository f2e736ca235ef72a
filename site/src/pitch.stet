// The note that an arc sings. As with a string, twice the length is an octave lower. Each pitch is
// then moved to the nearest white key, so that any web makes a chord worth hearing. Three lengths
// fall all but halfway between B and C, and take the C, which no arc would sing otherwise.
import ./web { Arc }

// A key of the piano, by its MIDI number. 69 is the A at 440 Hz.
pub type Note = Int where 0 <= it <= 127

table note_for(squared_length: Int) -> Note {
  ..=1    => 81
  2..=3   => 72
  4..=6   => 69
  7..=8   => 64
  9..=11  => 62
  12      => 60
  13..=15 => 59
  16..=18 => 57
  19..=24 => 55
  25..=26 => 53
  27..=35 => 52
  36..=42 => 50
  43..=48 => 48
  49..=60 => 47
  61..=72 => 45
  73..=90 => 43
  else    => 41
}

pub fn note_of(arc: Arc) -> Note { note_for(arc.squared_length()) }

pub proof fn longer_is_never_higher(a: Arc, b: Arc) {
  claim if a.squared_length() <= b.squared_length() { note_of(a) >= note_of(b) }
}

const letters: List<Text> = ["C", "C♯", "D", "D♯", "E", "F", "F♯", "G", "G♯", "A", "A♯", "B"]

pub fn name(note: Note) -> Text { "{letters[note % 12]}{note / 12 - 1}" }

pub fn hertz(note: Note) -> F64 { 440.0 * (F64(note - 69) / 12.0).exp2() }
