import random
import test_tabs { BrowserTab, css, open_blank_tab, open_tab, wait }
import ./helpers { return_duel, sample_duel }
import ./page_helpers {
  coils, open_duel, open_muted, open_saved, open_stored, play_friendly_duel, scores, socket,
  start_duel, wait_for_reply,
}

// These use the real speaker. A reload silences the chord, and a fake can't be called just then.
with test_tabs

test "a reload keeps the duel, and the page makes the reply that it owed" {
  tab = open_duel("Surge")
  tab.click(socket(7))
  tab.reload()
  expect coils(tab, "amber") == ["14", "30", "55", "7"] and scores(tab) == ["0", "4"]
  wait_for_reply()
  told = tab.texts(css(".turn"))
  expect told.size == 2 and told[1].starts_with("Surge")
  tab.reload()
  expect tab.texts(css(".turn")) == told
}

test "a reload keeps a later opening, and doesn't bring back a move that was undone" {
  tab = open_tab("/")
  tab.click(socket(7))
  start_duel(tab, "A friend")
  tab.click(socket(1))
  tab.click("Undo")
  tab.reload()
  expect coils(tab, "amber") == ["3", "22", "55"]
}

test "a saved duel is restored only as far as its moves are allowed" {
  saved = Saved { rival: :friend, moves: [:plant(7), :shift(14, 1), :plant(2)] }
  tab = open_saved(saved, is_muted: false)
  expect tab.texts(css(".turn")) == ["Amber planted at 7. Blue scored 4."]
}

test "a second duel is restored only after the whole first duel of a match" {
  saved = Saved { moves: sample_duel(), match_id: "a match", second_moves: return_duel() }
  expect saved.contest().step_count() == 33 and Saved.of(saved.contest()) == saved
  expect Saved { ..saved, match_id: none }.contest().step_count() == 16
  expect Saved { ..saved, moves: sample_duel()[..15] }.contest().step_count() == 15
  expect Saved { ..saved, second_moves: sample_duel() }.contest().step_count() == 17
}

test "a save that can't be read gives a fresh duel" {
  text = each("not JSON", `{"opening":6}`, `{"moves":[{"plant":92}]}`)
  tab = open_stored(text, is_muted: false)
  expect coils(tab, "amber") == ["14", "30", "55"]
}

test "the duel goes on, and can be muted, when nothing can be saved" {
  tab = open_tab("/")
  tab.set_storage_full(true)
  tab.click(socket(7))
  wait_for_reply()
  expect tab.count(css(".turn")) == 2
  tab.click("Sound")
  expect tab.attribute("Sound", "aria-pressed") == "false"
}

test "a person is told that nothing can be saved, but not before they've moved" {
  tab = open_blank_tab()
  tab.set_storage_full(true)
  tab.visit("/")
  expect not tab.has_text(css("body"), "couldn't be saved")
  tab.click(socket(7))
  expect tab.has_text(css("body"), "couldn't be saved")
}

test "two tabs play at once without moving in each other's duels" {
  (first, second) = (open_tab("/"), open_tab("/"))
  first.click(socket(7))
  second.click(socket(59))
  wait_for_reply()
  expect coils(first, "amber").last() == "7" and first.count(css(".turn")) == 2
  expect coils(second, "amber").last() == "59" and second.count(css(".turn")) == 2
}

fn duel_shown(tab: BrowserTab) -> List<Text> {
  tab.texts(css(".coil:not(.ghost), .player h2, .score, .spare, .rounds, .turn, .string, .verdict"))
}

fn expect_reload_changes_nothing(tab: BrowserTab) {
  shown = duel_shown(tab)
  tab.reload()
  expect duel_shown(tab) == shown
}

test "against each rival, a reload after any kind of step shows the same duel" {
  set_time_limit(120s)
  rival = each(Rival.flicker, Rival.surge, Rival.tempest, Rival.friend)
  tab = open_muted()
  tab.click(socket(7))
  start_duel(tab, rival.title)
  expect_reload_changes_nothing(tab)
  for _ in 0..3 {
    tab.click("Hint")
    tab.press("enter")
    expect_reload_changes_nothing(tab)
    wait_for_reply()
    expect_reload_changes_nothing(tab)
  }

  tab.click("Undo")
  expect_reload_changes_nothing(tab)
  expect tab.count(css(".points b")) == if rival == :friend { 2 } else { 4 }
}

test "a reload keeps a finished duel, even in the middle of its playback" {
  tab = open_muted()
  play_friendly_duel(tab)
  shown = duel_shown(tab)
  tab.click("Play it back")
  wait(3s)
  tab.reload()
  expect duel_shown(tab) == shown and tab.is_visible("Blue wins, 36 to 32")
}

test "a reload keeps this tab's duel, after another tab has started a new one" {
  (first, second) = (open_muted(), open_muted())
  start_duel(first, "A friend")
  for number in [1, 91, 2] { first.click(socket(number)) }
  start_duel(second, "Surge")
  first.reload()
  expect coils(first, "amber") == ["14", "30", "55", "1", "2"]
}

test "whatever three tabs do, a reload keeps each one's duel, and a new tab gets the latest" {
  set_time_limit(120s)
  var dice = random.new(each(0..4))
  tabs = List.filled_by(3, _ => open_muted())
  var latest = duel_shown(tabs[0])
  for _ in 0..12 {
    tab = tabs[dice.below(tabs.size)]
    match dice.below(4) {
      0 => start_duel(tab, Rival.all[dice.below(Rival.all.size)].title)
      1 if tab.is_enabled("Undo") => tab.click("Undo")
      else => {
        tab.click("Hint")
        tab.press("enter")
        wait_for_reply()
      }
    }

    latest = duel_shown(tab)
    expect_reload_changes_nothing(tabs[dice.below(tabs.size)])
  }

  expect duel_shown(open_muted()) == latest
}
