import test_tabs { BrowserTab, css, open_tab, wait }
import ./helpers { between_duels, sample_duel, winning_return_duel }
import ./page_helpers {
  Silent, coils, expect_warning, make_moves, open_muted, open_saved, play_friendly_duel, scores,
  socket, start_duel, start_match, totals,
}
import ./speaker { Speaker }

with test_tabs, Speaker = Silent {}

test "a finished duel plays itself back, takes no moves meanwhile, and ends where it was" {
  tab = open_tab("/")
  play_friendly_duel(tab)
  tab.click("Play it back")
  expect scores(tab) == ["0", "0"] and tab.is_disabled("Undo")
  tab.click(socket(1))
  tab.press("u")
  wait(2s)
  expect scores(tab) == ["4", "4"] and coils(tab, "amber") == ["14", "21", "55"]
  wait(13s)
  expect tab.is_visible("Blue wins, 36 to 32")
}

test "Stop ends a playback, and so does a new duel" {
  tab = open_tab("/")
  play_friendly_duel(tab)
  tab.click("Play it back")
  tab.click("Stop")
  wait(2s)
  expect tab.is_visible("Blue wins, 36 to 32")

  tab.click("Play it back")
  start_duel(tab, "A friend")
  tab.click(socket(1))
  expect tab.count(css(".turn")) == 1 and not tab.is_visible("Stop")
}

fn sight(tab: BrowserTab) -> List<Text> {
  tab.texts(css(".match, .coil:not(.ghost), .score, .rounds, .turn, .string"))
}

test "a match is played back just as it was seen, and ends on the same verdict" {
  tab = open_muted()
  start_match(tab, "A friend")
  var seen: List<List<Text>> = []
  for moves in [sample_duel(), winning_return_duel()] {
    if not seen.is_empty() { tab.click("Second duel") }
    seen.push(sight(tab))
    for move in moves {
      make_moves(tab, [move])
      seen.push(sight(tab))
    }
  }

  tab.click("Play it back")
  wait(450ms)
  for step in 0..33 {
    expect sight(tab) == seen[step] and tab.count(css(".verdict, .banner")) == 0
    expect tab.has_text(css(".prompt"), "The whole match") and tab.is_disabled("Hint")
    if step is 16 | 17 { expect totals(tab) == ["32", "36"] }
    wait(900ms)
  }

  expect sight(tab) == seen[33] and tab.is_visible("Amber wins the match, 68 to 64")
}

test "between the duels, the first is played back, and the second still waits" {
  tab = open_saved(between_duels(:surge))
  tab.click("Play it back")
  expect tab.is_visible("Duel 1 of 2 · You begin") and totals(tab) == ["0", "0"]
  expect tab.has_text(css(".prompt"), "The whole duel")
  expect_warning(tab)
  wait(20s)
  expect tab.is_visible("Second duel") and totals(tab) == ["32", "36"]
}
