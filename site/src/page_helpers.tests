// Ways to open the page, play on it and read it back.
import json
import random
import test_tabs { BrowserTab, css, open_blank_tab, open_tab, role, wait }
import ./board { Move }
import ./duel { Duel }
import ./helpers { sample_duel }
import ./saved { Saved }
import ./speaker { Speaker }
import ./stage
import ./web { Arc }

// With this in place of Web Audio, a test can run in the simulated browser, which is much faster.
pub data Silent {}

pub Silent is Speaker {
  fn wake(self) {}
  fn sing(self, _arcs: List<Arc>) {}
  fn pluck(self, _arcs: List<Arc>, _force: F64) {}
  fn growl(self) {}
}

pub fn socket(number: Int) -> Text { css("#socket-{number}") }

pub fn wait_for_reply() { wait(2s) }

pub fn coils(tab: BrowserTab, owner: Str) -> List<Text> {
  tab.texts(css(".coil.{owner}:not(.ghost)"))
}

pub fn prompt(tab: BrowserTab) -> Text { tab.texts(css(".prompt"))[0] }

pub fn scores(tab: BrowserTab) -> List<Text> { tab.texts(css(".score")) }

pub fn totals(tab: BrowserTab) -> List<Text> { tab.texts(css(".total b")) }

// Whether the stage draws just these arcs, each given as "14-55".
pub fn shows_arcs(tab: BrowserTab, arcs: [Str]) -> Bool {
  tab.count(css(".bolt")) == arcs.size
    and arcs.all(arc => tab.count(css(".bolt[data-arc='{arc}']")) == 1)
}

pub fn start_duel(tab: BrowserTab, rival: Str) {
  tab.click("New duel")
  tab.click(role(:button, rival))
}

pub fn start_match(tab: BrowserTab, rival: Str) {
  tab.click("New duel")
  tab.click(role(:radio, "Match"))
  tab.click(role(:button, rival))
}

// While it's muted the page never starts Web Audio, so it can be reloaded in the simulated browser.
pub fn open_muted() -> BrowserTab {
  tab = open_blank_tab()
  tab.store(:local, "muted", "true")
  tab.visit("/")
  tab
}

pub fn open_duel(rival: Str) -> BrowserTab {
  tab = open_tab("/")
  start_duel(tab, rival)
  tab
}

// Opens the page with this text as its saved duel. `window` is a width and a height.
pub fn open_stored(
  text: Str,
  is_muted: Bool = true,
  window: (Int, Int)? = none,
  has_touch_screen: Bool = false,
) -> BrowserTab {
  tab = open_blank_tab()
  if has_touch_screen { tab.add_touch_screen() }
  if is_muted { tab.store(:local, "muted", "true") }
  tab.store(:local, "duel", text)
  if window is some((width, height)) { tab.resize(width, height) }
  tab.visit("/")
  tab
}

pub fn open_saved(saved: Saved, is_muted: Bool = true, window: (Int, Int)? = none) -> BrowserTab {
  open_stored(json.encode(saved), is_muted: is_muted, window: window)
}

// The sound is on.
pub fn open_phone(width: Int, height: Int, saved: Saved = Saved {}) -> BrowserTab {
  open_stored(json.encode(saved), is_muted: false, window: (width, height), has_touch_screen: true)
}

pub fn shift(tab: BrowserTab, from: Int, to: Int) {
  tab.click(socket(from))
  tab.click(socket(to))
}

pub fn play_friendly_duel(tab: BrowserTab) {
  start_duel(tab, "A friend")
  make_moves(tab, sample_duel())
}

// Plants while there's a spare coil, so that the stage fills up.
pub fn draw_move(duel: Duel, edit dice: random.Rng) -> Move {
  (now, player) = (duel.board(), duel.to_move())
  empty = stage.sockets.filter(number => now.owner_at(number) is none)
  to = empty[dice.below(empty.size)]
  if now.spare_coils(player) > 0 { return :plant(to) }
  own = now.coils.filter(coil => coil.owner == player)
  :shift(own[dice.below(own.size)].socket, to)
}

pub fn make_move(tab: BrowserTab, move: Move) {
  match move {
    :plant(to) => tab.click(socket(to))
    :shift(from, to) => shift(tab, from, to)
  }
}

pub fn make_moves(tab: BrowserTab, moves: [Move]) {
  for move in moves { make_move(tab, move) }
}

// The duel that the tab has saved.
pub fn saved_duel(tab: BrowserTab) -> Duel {
  json.decode<Saved>(tab.stored(:session, "duel") else panic("no duel is saved")).contest().duel()
}

// Plays to the end of the present duel against the page, without Hint or Undo.
pub fn finish_duel(tab: BrowserTab, seed: Int = 0) {
  var dice = random.new(seed)
  while tab.count(css(".verdict")) == 0 {
    duel = saved_duel(tab)
    if duel.to_move() == :amber {
      make_move(tab, draw_move(duel, edit dice))
    } else {
      wait_for_reply()
    }
  }
}

// New duel warns that a match would be given up, and a stray Enter doesn't give it up.
pub fn expect_warning(tab: BrowserTab) {
  tab.press("n")
  expect tab.has_text(role(:dialog), "This gives up the match that you’re playing.")
  tab.press("enter")
  tab.click("Cancel")
}
