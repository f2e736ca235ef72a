import test_tabs { BrowserTab, css, open_tab, role }
import ./helpers { plantings, sample_duel }
import ./page_helpers {
  Silent, coils, make_moves, open_duel, open_saved, prompt, scores, socket, wait_for_reply,
}
import ./saved { Saved }
import ./speaker { Speaker }

with test_tabs, Speaker = Silent {}

test "Undo takes back a move, the page's reply and their points" {
  tab = open_tab("/")
  expect tab.is_disabled("Undo")
  tab.press("u")
  tab.click(socket(7))
  wait_for_reply()
  tab.click("Undo")
  expect coils(tab, "amber") == ["14", "30", "55"] and coils(tab, "blue") == ["78", "62", "37"]
  expect scores(tab) == ["0", "0"] and tab.is_disabled("Undo")
}

test "Undo while the page is thinking stops its reply" {
  tab = open_tab("/")
  tab.click(socket(7))
  tab.press("u")
  wait_for_reply()
  expect tab.count(css(".turn")) == 0 and coils(tab, "blue") == ["78", "62", "37"]
}

test "between friends, Undo takes back one move" {
  tab = open_duel("A friend")
  tab.click(socket(7))
  tab.click(socket(91))
  tab.click("Undo")
  expect tab.texts(css(".turn")) == ["Amber planted at 7. Blue scored 4."]
}

test "Undo reopens a single duel that the page has finished, before both last moves" {
  tab = open_saved(Saved { rival: :surge, moves: sample_duel() })
  expect tab.is_visible("Surge wins, 36 to 32")
  tab.click("Undo")
  expect prompt(tab).starts_with("Your turn.")
  expect tab.texts(css("[aria-current] small")) == ["Round 8"] and scores(tab) == ["28", "31"]
  expect coils(tab, "amber") == ["14", "21", "55"]
}

test "Escape drops a hint, and the same one is given again, even after a reload" {
  hint = "Move 55 to 49: Blue scores 5, and Amber’s arcs are worth 15."
  tab = open_saved(Saved { rival: :friend })
  make_moves(tab, plantings([1, 91, 6, 86, 41, 51]))
  tab.press("h")
  expect prompt(tab) == hint and tab.count(css(".lifted, .hinted")) == 2
  tab.press("escape")
  expect tab.count(css(".lifted, .hinted")) == 0
  tab.press("h")
  expect prompt(tab) == hint
  tab.reload()
  tab.press("h")
  expect prompt(tab) == hint
}

test "a hint lines up a move without making it, and Enter then makes it" {
  tab = open_tab("/")
  tab.click("Hint")
  expect tab.count(css(".turn")) == 0 and tab.count(css(".hinted")) == 1
  expect tab.has_text(css(".prompt"), "Flicker scores 0")
  target = tab.texts(css(".ghost.coil"))[0]
  tab.press("enter")
  expect coils(tab, "amber").has(target) and scores(tab) == ["0", "0"]
  expect tab.count(css(".hinted")) == 0 and tab.is_disabled("Hint")
}

test "following the hints beats Flicker, and Surge is offered next" {
  tab = open_tab("/")
  for _ in 0..8 {
    tab.press("h")
    tab.press("enter")
    wait_for_reply()
  }

  expect tab.is_visible("You win, {scores(tab)[0]} to {scores(tab)[1]}")
  tab.click("Face Surge")
  expect tab.texts(css(".player h2")) == ["You", "Surge"] and scores(tab) == ["0", "0"]
}

test "keys open the dialogs and mute the sound, but not from inside a dialog" {
  tab = open_tab("/")
  tab.press("?")
  expect tab.has_text(role(:dialog), "How to duel")
  tab.press("m")
  tab.click("Back to the stage")
  expect tab.attribute("Sound", "aria-pressed") == "true"
  tab.press("m")
  expect tab.attribute("Sound", "aria-pressed") == "false"
  tab.press("n")
  expect tab.has_text(role(:dialog), "Choose your rival")
}

fn open_after_two_rounds() -> BrowserTab {
  tab = open_duel("A friend")
  for number in [1, 91, 2, 90] { tab.click(socket(number)) }
  tab
}

fn turns_played(tab: BrowserTab) -> Int { tab.count(css(".points b")) }

test "N, pressed for its neighbor H and followed by Enter, keeps the duel" {
  tab = open_after_two_rounds()
  tab.press("n")
  tab.press("enter")
  expect turns_played(tab) == 4
}

test "with no duel to lose, the dialog opens on the last rival" {
  tab = open_duel("Surge")
  tab.press("n")
  expect tab.is_focused(role(:button, "Surge"))
}

test "holding U takes back one move" {
  tab = open_after_two_rounds()
  tab.key_down("u")
  for _ in 0..5 { tab.key_repeat("u") }
  expect turns_played(tab) == 3
}

test "no shortcut that's followed by Enter or Space costs more than one move" {
  tab = open_after_two_rounds()
  tab.press(commands[each(0..commands.size)].keys)
  tab.press(each("enter", "space"))
  expect turns_played(tab) >= 3
}

fn expect_holding_adds_nothing(tab: BrowserTab, key: Str) {
  tab.key_down(key)
  shown = tab.screen()
  for _ in 0..3 {
    tab.key_repeat(key)
    expect tab.screen() == shown
  }
}

test "a shortcut that's held acts once" {
  expect_holding_adds_nothing(open_after_two_rounds(), commands[each(0..commands.size)].keys)
}

test "Enter that's held on a button acts once" {
  tab = open_after_two_rounds()
  tab.focus(each("Hint", "Undo", "Sound", "Rules", "New duel", "Socket 30, Amber’s coil"))
  expect_holding_adds_nothing(tab, "enter")
}
