import json
import random
import test_tabs { BrowserTab, css, open_blank_tab, role, wait }
import ./board { Move }
import ./game { Game }
import ./saved { Saved }
import ./speaker { Speaker }
import ./stage
import ./web { Arc }

// With this in place of Web Audio, a test can run in the simulated browser, which is much faster.
pub data Silent {}

pub Silent is Speaker {
  fn wake(self) {}
  fn sing(self, _arcs: List<Arc>) {}
  fn pluck(self, _arcs: List<Arc>, _force: F64) {}
  fn growl(self) {}
}

pub fn socket(number: Int) -> Text { css("#socket-{number}") }

pub fn wait_for_reply() { wait(2s) }

pub fn coils(tab: BrowserTab, owner: Str) -> List<Text> {
  tab.texts(css(".coil.{owner}:not(.ghost)"))
}

pub fn scores(tab: BrowserTab) -> List<Text> { tab.texts(css(".score")) }

pub fn totals(tab: BrowserTab) -> List<Text> { tab.texts(css(".total b")) }

// Whether the stage draws just these arcs, each given as "14-55".
pub fn shows_arcs(tab: BrowserTab, arcs: [Str]) -> Bool {
  tab.count(css(".bolt")) == arcs.size
    and arcs.all(arc => tab.count(css(".bolt[data-arc='{arc}']")) == 1)
}

pub fn start_duel(tab: BrowserTab, rival: Str) {
  tab.click("New duel")
  tab.click(role(:button, rival))
}

pub fn start_match(tab: BrowserTab, rival: Str) {
  tab.click("New duel")
  tab.click(role(:radio, "Match"))
  tab.click(role(:button, rival))
}

// While it's muted the page never starts Web Audio, so it can be reloaded in the simulated browser.
pub fn open_muted() -> BrowserTab {
  tab = open_blank_tab()
  tab.store(:local, "muted", "true")
  tab.visit("/")
  tab
}

pub fn open_saved(saved: Saved) -> BrowserTab {
  tab = open_blank_tab()
  tab.store(:local, "muted", "true")
  tab.store(:local, "duel", json.encode(saved))
  tab.visit("/")
  tab
}

pub fn shift(tab: BrowserTab, from: Int, to: Int) {
  tab.click(socket(from))
  tab.click(socket(to))
}

// Plays all eight rounds of the first opening, between friends. Amber's 14–55 is worth 4
// throughout, and Blue's arc is worth 4 when it ends at 78, and 5 when it ends at 85.
pub fn play_friendly_duel(tab: BrowserTab) {
  start_duel(tab, "A friend")
  for _ in 0..4 {
    shift(tab, 30, 21)
    shift(tab, 78, 85)
    shift(tab, 21, 30)
    shift(tab, 85, 78)
  }
}

// Plants while there's a spare coil, so that the stage fills up.
pub fn draw_move(game: Game, edit dice: random.Rng) -> Move {
  (now, player) = (game.board(), game.to_move())
  empty = stage.sockets.filter(number => now.owner_at(number) is none)
  to = empty[dice.below(empty.size)]
  if now.spare_coils(player) > 0 { return :plant(to) }
  own = now.coils.filter(coil => coil.owner == player)
  :shift(own[dice.below(own.size)].socket, to)
}

pub fn make_move(tab: BrowserTab, move: Move) {
  match move {
    :plant(to) => tab.click(socket(to))
    :shift(from, to) => shift(tab, from, to)
  }
}

pub fn make_moves(tab: BrowserTab, moves: [Move]) {
  for move in moves { make_move(tab, move) }
}

// The duel that the tab has saved.
pub fn saved_game(tab: BrowserTab) -> Game {
  json.decode<Saved>(tab.stored(:session, "duel") else panic("no duel is saved")).contest().game()
}

// Plays to the end of the present duel against the page, without Hint or Undo.
pub fn finish_duel(tab: BrowserTab, seed: Int = 0) {
  var dice = random.new(seed)
  while tab.count(css(".verdict")) == 0 {
    game = saved_game(tab)
    if game.to_move() == :amber {
      make_move(tab, draw_move(game, edit dice))
    } else {
      wait_for_reply()
    }
  }
}
