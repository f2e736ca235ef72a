import ./stage

test "notes have their usual names and frequencies" {
  expect (name(69), name(60), name(59)) == ("A4", "C4", "B3")
  expect hertz(69) == 440.0 and hertz(57) == 220.0
}

fn semitones_apart(note: Note, frequency: F64) -> F64 {
  (12.0 * (hertz(note) / frequency).log2()).abs()
}

test "every length sings the white key nearest to a string that long, or C if it's all but level" {
  white_keys = List.filled_by(128, key => Note(key)).filter(key => not name(key).contains("♯"))
  for a in stage.sockets {
    for b in stage.sockets.filter(other => other > a) {
      squared = stage.squared_distance(a, b)
      string = 880.0 / F64(squared).sqrt()
      expect semitones_apart(note_for(squared), string) <= 1.0
      if squared is 3 | 12 | 48 {
        expect name(note_for(squared)) is "C3" | "C4" | "C5"
        expect semitones_apart(note_for(squared), string) < 0.51
      } else {
        expect note_for(squared) == white_keys.min_by(key => semitones_apart(key, string))
      }
    }
  }
}
