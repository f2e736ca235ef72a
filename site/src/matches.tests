// A match on the page, from New duel to its verdict.
import test_tabs { BrowserTab, css, role, wait }
import ./board { Move }
import ./helpers { between_duels, return_duel, sample_duel, winning_return_duel }
import ./page_helpers {
  coils, expect_warning, finish_duel, make_moves, open_muted, open_saved, play_friendly_duel,
  scores, socket, start_match, totals, wait_for_reply,
}
import ./saved { Saved }

with test_tabs

test "after the first duel, the second waits for its button, and then Blue begins it" {
  tab = open_muted()
  start_match(tab, "A friend")
  expect tab.texts(css(".which, .totals"))
    == ["Duel 1 of 2 · Amber begins", "Match totals Amber 0 Blue 0"]
  make_moves(tab, sample_duel())
  for _ in 0..2 {
    wait(10s)
    expect tab.texts(css(".verdict h2")) == ["Blue wins the first duel, 36 to 32"]
    expect tab.texts(css(".verdict button")) == ["Second duel", "Play it back"]
    expect tab.is_visible("Duel 1 of 2 · Amber begins") and totals(tab) == ["32", "36"]
    expect_warning(tab)
    tab.reload()
  }

  tab.click("Second duel")
  for _ in 0..2 {
    tab.press("u")
    expect coils(tab, "amber") == ["14", "30", "55"] and coils(tab, "blue") == ["78", "62", "37"]
    expect tab.has_text(css(".prompt"), "Blue’s turn.") and scores(tab) == ["0", "0"]
    expect tab.texts(css(".primer b")) == ["Try planting a coil on the amber arc."]
    expect tab.is_visible("Duel 2 of 2 · Blue begins") and totals(tab) == ["32", "36"]
    expect tab.is_disabled("Undo")
    expect_warning(tab)
    tab.reload()
  }

  tab.click(socket(33))
  expect tab.texts(css(".turn")) == ["Blue planted at 33, breaking 14–55. Amber scored 0."]
  expect tab.texts(css(".points.amber b")) == ["0"] and tab.count(css(".points.blue b")) == 0
  tab.click(socket(1))
  expect tab.texts(css(".turn"))[1] == "Amber planted at 1. Blue scored 4."
  expect totals(tab) == ["32", "40"]
}

fn finish_between_friends(moves: [Move]) -> BrowserTab {
  tab = open_saved(between_duels(:friend))
  tab.click("Second duel")
  make_moves(tab, moves)
  tab
}

test "equal totals draw the match, which is final" {
  tab = finish_between_friends(return_duel())
  tab.press("u")
  expect tab.texts(css(".points.amber b")) == ["4", "5", "4", "5", "4", "5", "4", "5"]
  expect tab.texts(css(".points.blue b")) == ["4", "4", "4", "4", "4", "4", "4", "4"]
  expect scores(tab) == ["36", "32"] and tab.is_disabled("Undo")
  expect tab.texts(css(".banner, .verdict h2, .verdict li")) == [
    "The match is drawn", "The match is drawn, 68 to 68",
    "First duel: Amber 32, Blue 36", "Second duel: Amber 36, Blue 32",
  ]

  tab.press("n")
  expect not tab.has_text(role(:dialog), "gives up")
}

test "with a duel each, the higher total wins, and Rematch is a match from the next opening" {
  tab = finish_between_friends(winning_return_duel())
  expect tab.texts(css(".points.blue b")).last() == "0" and scores(tab) == ["36", "28"]
  expect tab.texts(css(".banner, .verdict h2"))
    == ["Amber wins the match", "Amber wins the match, 68 to 64"]
  expect tab.texts(css(".verdict button")) == ["Rematch", "Play it back"]

  tab.click("Rematch")
  expect totals(tab) == ["0", "0"]
  expect coils(tab, "amber") == ["3", "22", "55"] and tab.has_text(css(".prompt"), "Amber’s turn.")
  tab.click(socket(1))
  expect_warning(tab)
}

test "the page opens the second duel by itself, after its pause, and Undo leaves that move" {
  tab = open_saved(between_duels(:surge))
  wait(10s)
  tab.click("Second duel")
  wait(1s)
  expect tab.texts(css(".prompt, .primer b"))
    == ["Surge is thinking…", "Surge begins, and may go for the amber arc."]
  wait(1s)
  opening = tab.texts(css(".turn"))
  deeds = ["planted at 3", "planted at 9", "moved 62 to 3", "moved 62 to 9"]
  expect deeds.any(deed => opening == ["Surge {deed}, breaking 14–55. You scored 0."])
  expect tab.texts(css(".blue .worth")) == ["Arcs worth 8"] and tab.is_disabled("Undo")

  tab.press("u")
  expect not tab.is_visible("Practice")
  tab.click(socket(59))
  if each(true, false) { wait_for_reply() }
  tab.click("Undo")
  wait_for_reply()
  expect tab.texts(css(".turn")) == opening
    and tab.is_disabled("Undo")
    and tab.is_visible("Practice")

  tab.reload()
  expect tab.is_visible("Practice") and tab.count(css(".uncounted")) == 0
  finish_duel(tab)
  expect tab.is_visible("This match wasn’t counted. It was practice, since Hint or Undo was used.")
  expect tab.is_visible("Your record against Surge: 0 won, 0 drawn, 0 lost")
}

test "a hint makes a match practice at once, even if it isn't followed, and until the next match" {
  tab = open_muted()
  start_match(tab, "Flicker")
  tab.press("h")
  expect tab.is_visible("Practice") and tab.count(css(".hinted")) == 1
  tab.reload()
  finish_duel(tab)
  tab.click("Second duel")
  expect tab.is_visible("Practice")
  start_match(tab, "Flicker")
  expect not tab.is_visible("Practice")
}

test "Undo between the duels reopens the first, and makes the match practice" {
  tab = open_saved(between_duels(:flicker))
  tab.click("Undo")
  expect tab.is_visible("Practice") and tab.count(css(".points b")) == 14
}

test "H and U don't make a match practice when they can do nothing" {
  tab = open_muted()
  start_match(tab, "Flicker")
  tab.press("u")
  tab.click(socket(59))
  tab.press("h")
  finish_duel(tab)
  tab.press("h")
  tab.click("Play it back")
  wait(2s)
  for key in ["h", "u"] { tab.press(key) }
  tab.click("Stop")
  tab.click("Second duel")
  for key in ["h", "u"] { tab.press(key) }
  finish_duel(tab)
  for key in ["h", "u"] { tab.press(key) }
  expect not tab.is_visible("Practice") and tab.count(css(".uncounted")) == 0
}

test "Hint and Undo mark neither a single duel nor a match between friends" {
  tab = open_saved(each(Saved {}, Saved { rival: :friend, match_id: "a match" }))
  for key in ["h", "enter", "u"] { tab.press(key) }
  expect not tab.is_visible("Practice")
}

test "New duel says what makes a match practice, and Rules explains matches" {
  tab = open_muted()
  tab.click("New duel")
  expect tab.has_text(role(:dialog), "Using Hint or Undo against the page makes it practice")
  tab.click("Cancel")
  tab.click("Rules")
  expect tab.has_text(role(:dialog), "a match is two duels from the same opening")
}

test "an aim made while the page thinks of its opening move is previewed after it" {
  tab = open_saved(between_duels(:surge))
  tab.click("Second duel")
  tab.click(socket(59))
  expect tab.count(css(".ghost.coil, .turn")) == 0
  wait_for_reply()
  expect tab.texts(css(".ghost.coil")) == ["59"] and tab.count(css(".turn")) == 1
}

test "a stronger rival is offered for winning the match, and not for winning its second duel" {
  saved = Saved { ..between_duels(:flicker), second_moves: return_duel() }
  expect open_saved(saved).texts(css(".verdict button")) == ["Rematch", "Play it back"]

  tab = open_saved(Saved { ..saved, second_moves: winning_return_duel() })
  expect tab.is_visible("You win the match, 68 to 64")
  tab.click("Face Surge")
  expect coils(tab, "amber") == ["3", "22", "55"]
    and tab.texts(css(".player h2")) == ["You", "Surge"]
  tab.click(socket(1))
  expect_warning(tab)
}

test "New duel opens on a single duel, even during a match" {
  tab = open_saved(between_duels(:friend))
  tab.click("New duel")
  expect tab.is_checked(role(:radio, "Single duel")) and not tab.is_checked(role(:radio, "Match"))
}

test "a single duel ends as it did, whether it's played or was saved before there were matches" {
  tab = open_muted()
  if each(true, false) {
    play_friendly_duel(tab)
  } else {
    four = `{"shift":[30,21]},{"shift":[78,85]},{"shift":[21,30]},{"shift":[85,78]}`
    tab.store(
      :session,
      "duel",
      `{"rival":"friend","opening":0,"moves":[` + "{four},{four},{four},{four}]}",
    )
    tab.reload()
  }

  expect tab.texts(css(".verdict h2, .verdict button"))
    == ["Blue wins, 36 to 32", "Rematch", "Play it back"]
  shown = tab.screen().replace("Rematch", "").lower_ascii()
  expect ["match", "total", "begins", "first", "second", "practice"].all(
    word => not shown.contains(word)
  )
  tab.click("Undo")
  expect tab.has_text(css(".prompt"), "Blue’s turn.")
}
