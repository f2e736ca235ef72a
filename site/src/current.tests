import test_tabs { css, open_tab, role }
import ./helpers { sample_duel }
import ./page_helpers {
  Silent, coils, open_duel, open_saved, play_friendly_duel, scores, shift, socket, start_duel,
  wait_for_reply,
}
import ./saved { Saved }
import ./speaker { Speaker }

with test_tabs, Speaker = Silent {}

test "two friends play eight rounds, and then the stage takes no more moves" {
  tab = open_tab("/")
  play_friendly_duel(tab)
  expect tab.texts(css(".points.amber b")) == ["4", "4", "4", "4", "4", "4", "4", "4"]
  expect tab.texts(css(".points.blue b")) == ["4", "5", "4", "5", "4", "5", "4", "5"]
  expect scores(tab) == ["32", "36"] and tab.is_visible("Blue wins, 36 to 32")

  tab.click(socket(1))
  expect coils(tab, "amber") == ["14", "30", "55"]
  tab.click("Rematch")
  expect scores(tab) == ["0", "0"] and coils(tab, "amber") == ["3", "22", "55"]
  expect tab.texts(css(".player h2")) == ["Amber", "Blue"]
}

test "level scores are a draw" {
  tab = open_duel("A friend")
  for _ in 0..4 {
    for (from, to) in [(30, 21), (62, 71), (21, 30), (71, 62)] { shift(tab, from, to) }
  }

  expect tab.is_visible("A draw, 32 to 32")
}

test "a drag between friends is one move, and the page stays out of it" {
  tab = open_duel("A friend")
  tab.drag(socket(30), socket(59))
  wait_for_reply()
  expect tab.texts(css(".turn")) == ["Amber moved 30 to 59, breaking 37–78. Blue scored 0."]
  expect tab.has_text(css(".prompt"), "Blue’s turn.")
}

test "with no spare coils, an empty socket does nothing and the page says why" {
  tab = open_duel("A friend")
  for number in [1, 91, 2, 90, 3, 89, 4, 88, 5] { tab.click(socket(number)) }
  expect coils(tab, "amber").size == 7
  expect tab.texts(css(".prompt"))
    == ["Amber’s turn. You have no spare coils, so pick one up to move it."]
}

test "a new duel forgets the reply that the page was thinking of" {
  tab = open_tab("/")
  tab.click(socket(59))
  start_duel(tab, "Surge")
  wait_for_reply()
  expect coils(tab, "blue") == ["89", "70", "37"] and tab.count(css(".turn")) == 0
  expect tab.texts(css(".player h2")) == ["You", "Surge"]
}

test "an opening is kept until a move is left on it, and the first follows the sixth" {
  tab = open_saved(Saved { rival: :friend, opening: 5 })
  start_duel(tab, "A friend")
  expect coils(tab, "amber") == ["8", "30", "44"]

  tab.click(socket(1))
  tab.click("Undo")
  start_duel(tab, "A friend")
  expect coils(tab, "amber") == ["8", "30", "44"]

  tab.click(socket(1))
  start_duel(tab, "A friend")
  expect coils(tab, "amber") == ["14", "30", "55"]
}

test "a new duel puts down the coil that was lifted" {
  tab = open_tab("/")
  tab.click(socket(30))
  start_duel(tab, "Surge")
  expect tab.count(css(".lifted")) == 0
}

test "Cancel keeps the duel that's under way" {
  tab = open_tab("/")
  tab.click(socket(59))
  tab.click("New duel")
  expect tab.has_text(role(:dialog), "This gives up the duel")
  tab.click("Cancel")
  expect coils(tab, "amber") == ["14", "30", "55", "59"]
}

test "a duel that ends behind the New duel dialog isn't lost to a stray Enter" {
  tab = open_saved(Saved { moves: sample_duel()[..15] }, is_muted: false)
  tab.press("n")
  wait_for_reply()
  tab.press("enter")
  expect tab.count(css(".verdict")) == 1
}

test "the round moves on once both have played, and the latest move is ringed" {
  tab = open_duel("A friend")
  shift(tab, 30, 46)
  expect tab.texts(css("[aria-current] small")) == ["Round 1"]
  expect tab.attribute(css(".ripple.amber"), "transform") == "translate(0.0 0.0)"
  tab.click(socket(51))
  expect tab.texts(css("[aria-current] small")) == ["Round 2"]
  expect tab.attribute(css(".ripple.blue"), "transform") == "translate(400.0 0.0)"
}

test "losing to the page is told as a loss, and no stronger rival is offered" {
  tab = open_saved(Saved { moves: sample_duel() }, is_muted: false)
  expect tab.texts(css(".verdict h2, .banner")) == ["Flicker wins", "Flicker wins, 36 to 32"]
  expect tab.texts(css(".verdict button")) == ["Rematch", "Play it back"]
}
