import ./helpers { board_with }

test "a turn names each arc of the rival's that it broke, and no other" {
  // The new coil is in the middle of Blue's triangle, and Amber's 41–42 is left alone.
  var duel = Duel(board_with([41, 42], [26, 64, 68]))
  expect duel.play(:plant(46))
  expect recap(duel, 0, :surge) == "You planted at 46, breaking 26–64 and 26–68. Surge scored 0."
}
