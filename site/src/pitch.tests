import ./stage

test "notes have their usual names and frequencies" {
  expect (name(69), name(60), name(59)) == ("A4", "C4", "B3")
  expect hertz(69) == 440.0 and hertz(57) == 220.0
}

test "every length sings a white key within a semitone of a string that long" {
  for a in stage.sockets {
    for b in stage.sockets.filter(other => other > a) {
      squared = stage.squared_distance(a, b)
      string = 880.0 / F64(squared).sqrt()
      expect (12.0 * (hertz(note_for(squared)) / string).log2()).abs() <= 1.0
      expect not name(note_for(squared)).contains("♯")
    }
  }
}
