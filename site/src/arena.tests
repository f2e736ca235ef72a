// No claim covers what's drawn, so this reads the whole stage back at each turn of a duel, and
// compares it with the proved rules.
import random
import test_tabs { BrowserTab, css, open_tab }
import ./board
import ./duel { Duel }
import ./helpers { sample_duel }
import ./openings
import ./page_helpers {
  Silent, coils, draw_move, make_move, make_moves, open_duel, scores, shift, start_duel,
  start_match,
}
import ./picture { Point }
import ./pitch
import ./speaker { Speaker }
import ./ties { ties_in }
import ./tone { tone }
import ./web { Arc, Player }

with test_tabs, Speaker = Silent {}

fn selector(kind: Str, arc: Arc) -> Text {
  "{kind}.{tone(arc.owner())}[data-arc='{arc.low()}-{arc.high()}']"
}

// The path begins and ends this close to the arc's coils.
fn expect_path(tab: BrowserTab, path: Str, arc: Arc, within: F64) {
  steps = tab.attribute(css(path), "d") else ""
  numbers = steps.words().list().filter_map(word => word.to_float())
  start = Point { x: numbers[0], y: numbers[1] }
  end = Point { x: numbers[numbers.size - 2], y: numbers[numbers.size - 1] }
  expect start.distance_to(picture.center(arc.low())) < within
  expect end.distance_to(picture.center(arc.high())) < within
}

fn expect_shown(tab: BrowserTab, duel: Duel) {
  now = duel.board()
  for player in Player.all {
    own = now.coils.filter(coil => coil.owner == player)
    expect coils(tab, player.name) == own.map(coil => "{coil.socket}")
    expect tab.count(css(".{player.name} .spare i")) == 7 - own.size
    expect scores(tab)[Int(player)] == "{duel.score(player)}"
  }

  expect tab.count(css(".bolt")) == now.coils.size - 1
  for arc in now.arcs {
    expect_path(tab, "{selector(".bolt", arc)} .frame:last-child .core", arc, 0.1)
  }

  owned = now.arcs.filter(arc => arc.owner() is not none)
  expect tab.texts(css(".tag")) == owned.map(arc => "+{board.points(arc)}")
  expect tab.texts(css(".note"))
    == now.arcs.sorted_by(arc => arc.rank()).map(arc => pitch.name(pitch.note_of(arc)))

  lost = ties_in(now).map(tie => tie.loser)
  expect tab.count(css(".tied")) == lost.size
  expect tab.texts(css(".tie b:last-child")) == lost.map(arc => "{arc.low()}–{arc.high()}")

  // A dotted line stops at the edge of each coil.
  for arc in lost { expect_path(tab, selector(".tied", arc), arc, 27.0) }
}

test "the stage, the scores and the harp follow the rules through a whole duel, whoever begins" {
  set_time_limit(120s)
  var dice = random.new(each(0..3))
  starter = each(Player.amber, Player.blue)
  var duel = Duel(openings.board(0), starter), tie_count = 0
  tab = open_tab("/")
  if starter == :amber {
    start_duel(tab, "A friend")
  } else {
    start_match(tab, "A friend")
    make_moves(tab, sample_duel())
    tab.click("Second duel")
  }

  while not duel.is_over() {
    move = draw_move(duel, edit dice)
    make_move(tab, move)
    expect duel.play(move)
    expect_shown(tab, duel)
    tie_count += tab.count(css(".tied"))
  }

  expect tab.count(css(".bolt")) == 13 and tie_count > 0
}

test "an arc is picked out just while its string has the focus, however the web changes" {
  set_time_limit(120s)
  var dice = random.new(each(0..2))
  var duel = Duel(openings.board(0))
  tab = open_duel("A friend")
  for _ in 0..4 {
    earlier = duel.board().arcs.map(arc => arc.rank())
    move = draw_move(duel, edit dice)
    expect duel.play(move)
    make_move(tab, move)
    for arc in duel.board().arcs {
      tab.focus(css("[aria-label^='Arc {arc.low()}–{arc.high()}:']"))
      tab.press("u")
      lit = if earlier.has(arc.rank()) { 1 } else { 0 }
      expect tab.count(css(".spotlit")) == lit
      expect tab.count(css(".spotlit[data-arc='{arc.low()}-{arc.high()}']")) == lit
      make_move(tab, move)
      expect tab.count(css(".spotlit")) == 0
    }
  }
}

test "a tie between long arcs is shown too" {
  tab = open_duel("A friend")
  for (from, to) in [(14, 3), (78, 91), (30, 2), (62, 89), (55, 7), (37, 85)] {
    shift(tab, from, to)
  }

  // The sides are in opposite corners, and both of these cross the stage in 8.54 steps.
  expect tab.texts(css(".tie")) == ["3–85 beats 7–89."]
  expect tab.attribute(css(".tied"), "data-arc") == "7-89"
}
