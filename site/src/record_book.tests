import json
import random
import test_tabs { BrowserTab, css, wait }
import ./helpers { sample_duel, second_duel }
import ./page_helpers {
  finish_duel, make_move, open_muted, open_saved, saved_duel, socket, start_duel, start_match,
  totals,
}
import ./saved { Saved }

with test_tabs

const no_matches = "0 won, 0 drawn, 0 lost"
const one_win = "1 won, 0 drawn, 0 lost"
const finished_elsewhere = "This match wasn’t counted. It was already finished in another tab."

// What New duel shows for Flicker, Surge and Tempest.
fn tallies(tab: BrowserTab) -> List<Text> {
  tab.click("New duel")
  shown = tab.texts(css(".rival .record"))
  tab.click("Cancel")
  shown
}

fn uncounted(tab: BrowserTab) -> List<Text> { tab.texts(css(".uncounted")) }

// A match with only Amber's last move left to make.
fn all_but_finished(rival: Rival, outcome: Outcome, id: Str = "a match") -> Saved {
  Saved { rival, moves: sample_duel(), match_id: id, second_moves: second_duel(outcome)[..15] }
}

fn finish(tab: BrowserTab, outcome: Outcome) { make_move(tab, second_duel(outcome)[15]) }

fn finish_match(tab: BrowserTab, seed: Int = 0) {
  finish_duel(tab, seed)
  tab.click("Second duel")
  finish_duel(tab, seed)
}

// The tally of the matches whose verdicts these are.
fn tally_of(verdicts: [Text]) -> Text {
  (won, drawn) = (
    verdicts.count(text => text.starts_with("You win the match")),
    verdicts.count(text => text.starts_with("The match is drawn")),
  )
  "{won} won, {drawn} drawn, {verdicts.size - won - drawn} lost"
}

fn clear_record(tab: BrowserTab) {
  for label in ["New duel", "Clear the record", "Clear", "Cancel"] { tab.click(label) }
}

fn verdict(tab: BrowserTab) -> Text { tab.texts(css(".verdict h2"))[0] }

test "the last move counts a match for its rival, and another tab shows that at once" {
  (rival, outcome, expected) = each(
    (Rival.flicker, Outcome.won, one_win),
    (Rival.surge, Outcome.drawn, "0 won, 1 drawn, 0 lost"),
    (Rival.tempest, Outcome.lost, "0 won, 0 drawn, 1 lost"),
  )
  tab = open_saved(all_but_finished(rival, outcome))
  other = open_muted()
  other.click("New duel")
  expect tallies(tab) == [no_matches, no_matches, no_matches]
  finish(tab, outcome)
  expect tab.is_visible("Your record against {rival.title}: {expected}") and uncounted(tab) == []
  expect tallies(tab)
    == List<Text>.filled_by(3, i => if i == Int(rival) { expected } else { no_matches })
  expect other.texts(css(".rival .record"))[Int(rival)] == expected
}

test "a whole match counts once, through a reload, a playback and a new tab, until it's cleared" {
  tab = open_muted()
  start_match(tab, "Flicker")
  finish_match(tab)
  expected: List<Text> = [tally_of([verdict(tab)]), no_matches, no_matches]
  expect tallies(tab) == expected
  tab.reload()
  tab.click("Play it back")
  wait(40s)
  other = open_muted()
  for shown in [tab, other] {
    expect tallies(shown) == expected and verdict(shown) == verdict(tab) and uncounted(shown) == []
  }

  clear_record(tab)
  for shown in [tab, other] {
    expect shown.is_visible("Your record against Flicker: {no_matches}")
    shown.reload()
    expect shown.is_visible("Your record against Flicker: {no_matches}")
  }
}

test "a single duel, a match between friends and a match that's given up don't count" {
  tab = open_saved(all_but_finished(:friend, :won))
  finish(tab, :won)
  expect verdict(tab) == "Amber wins the match, 68 to 64"
    and tab.count(css(".record, .uncounted")) == 0
  start_match(tab, "Flicker")
  finish_duel(tab)
  start_duel(tab, "Flicker")
  finish_duel(tab)
  expect tab.count(css(".record, .uncounted")) == 0 and tab.stored(:local, "record") is none
}

test "a match that two tabs play counts for the first to finish, and their rematches are two" {
  set_time_limit(120s)
  first = open_muted()
  start_match(first, "Flicker")
  first.click(socket(59))
  second = open_muted()
  finish_match(second, 1)
  finish_match(first, 2)
  var verdicts: List<Text> = [verdict(second)]
  expect totals(first) != totals(second) and tallies(first)[0] == tally_of(verdicts)
  first.reload()
  expect uncounted(first) == [finished_elsewhere] and uncounted(second) == []

  for tab in [first, second] { tab.click("Rematch") }
  for tab in [first, second] {
    finish_match(tab)
    verdicts.push(verdict(tab))
  }

  for tab in [first, second] {
    expect tab.is_visible("Your record against Flicker: {tally_of(verdicts)}")
      and uncounted(tab) == []
  }
}

test "if the first tab to finish was practice neither counts, but a later one spoils nothing" {
  clean = open_saved(all_but_finished(:surge, :won))
  hinted = open_muted()
  hinted.press("h")
  hinted.press("escape")
  is_practice_first = each(true, false)
  for tab in if is_practice_first { [hinted, clean] } else { [clean, hinted] } { finish(tab, :won) }
  expect hinted.has_text(css(".uncounted"), "It was practice")
  expect uncounted(clean) == if is_practice_first { [finished_elsewhere] } else { [] }
  expect tallies(clean)[1] == if is_practice_first { no_matches } else { one_win }
}

test "a record that can't be read starts empty, and the match goes on and counts" {
  tab = open_saved(all_but_finished(:flicker, :won))
  tab.store(
    :local,
    "record",
    each("not JSON", "[]", `{"finished":{"a":{"counted":["nobody","won"]}}}`),
  )
  if each(true, false) { tab.reload() }
  expect tallies(tab) == [no_matches, no_matches, no_matches] and totals(tab) == ["68", "64"]
  finish(tab, :won)
  expect tallies(open_muted()) == [one_win, no_matches, no_matches]
}

test "if the record can't be saved, the verdict says so, and doesn't show the match in it" {
  tab = open_saved(all_but_finished(:flicker, :won))
  tab.set_storage_full(true)
  finish(tab, :won)
  expect uncounted(tab) == ["This match wasn’t counted. This browser couldn’t save the record."]
  expect tab.is_visible("Your record against Flicker: {no_matches}")

  tab.set_storage_full(false)
  tab.click("Rematch")
  finish_match(tab)
  expect uncounted(tab) == [] and tallies(open_muted())[0] == tally_of([verdict(tab)])
}

test "the record is kept unless clearing it is confirmed, and a stray Enter doesn't confirm" {
  tab = open_saved(all_but_finished(:flicker, :won))
  finish(tab, :won)
  tab.click("New duel")
  tab.click("Clear the record")
  match each(0..3) {
    0 => tab.click("Keep it")
    1 => tab.press("escape")
    else => tab.press("enter")
  }

  expect tab.is_visible(one_win) and not tab.is_visible("Clear your record?")
}

test "clearing the record doesn't let another tab count the same match" {
  first = open_saved(all_but_finished(:flicker, :won))
  second = open_muted()
  finish(first, :won)
  clear_record(first)
  finish(second, :won)
  expect uncounted(second) == [finished_elsewhere] and tallies(second)[0] == no_matches
}

// Each tab is handed one of a few matches, so that several often have the same one.
test "whatever three tabs do, the record has just the first finish of each match, if it's clean" {
  set_time_limit(120s)
  var dice = random.new(each(0..2)), finished = Set<Int>(), wins = 0
  tabs = List.filled_by(3, _ => open_muted())
  var matches: List<Int?> = [none, none, none], is_practice = [false, false, false]
  for _ in 0..40 {
    at = dice.below(3)
    tab = tabs[at]
    match (dice.below(8), matches[at]) {
      (0, _) => tab.reload()
      (1, _) if dice.below(3) == 0 => {
        clear_record(tab)
        wins = 0
      }
      (2, some(_)) => {
        for key in ["h", "escape"] { tab.press(key) }
        is_practice[at] = true
      }
      (2, none) if tab.is_visible("Play it back") => {
        tab.click("Play it back")
        tab.click("Stop")
      }
      (_, some(number)) => {
        finish(tab, :won)
        is_counted = not finished.has(number) and not is_practice[at]
        expect uncounted(tab).is_empty() == is_counted
        if is_counted { wins += 1 }
        _ = finished.add(number)
        matches[at] = none
      }
      (_, none) => {
        number = finished.size + dice.below(2) - dice.below(2)
        tab.store(:session, "duel", json.encode(all_but_finished(:surge, :won, "match {number}")))
        tab.reload()
        matches[at] = number
        is_practice[at] = false
      }
    }

    expect tallies(tabs[dice.below(3)]) == [no_matches, "{wins} won, 0 drawn, 0 lost", no_matches]
  }
}
