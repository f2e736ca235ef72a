import random
import test_tabs { BrowserTab, css, open_tab, role, wait }
import ./board { Move }
import ./duel { Duel }
import ./openings
import ./page_helpers { Silent, draw_move, open_duel, open_saved, socket, start_duel }
import ./saved { Saved }
import ./speaker { Speaker }

with test_tabs, Speaker = Silent {}

test "the harp has each arc's note, shortest first, with equal arcs in socket order" {
  tab = open_tab("/")
  expect tab.texts(css(".note")) == ["E4", "E4", "C4", "A3", "A3"]
  expect tab.texts(css(".ends span"))
    == ["30", "37", "55", "62", "37", "55", "14", "55", "37", "78"]
  expect tab.is_visible("5 arcs join 6 coils · length 16.8")

  tab.click(socket(59))
  expect tab.texts(css(".note")) == ["A4", "A4", "E4", "E4", "C4", "A3"]
  expect tab.is_visible("6 arcs join 7 coils · length 16.8")
}

test "pointing at a string picks out its arc on the stage" {
  tab = open_tab("/")
  tab.hover("Arc 37–78: A3, length 4.00, worth 4 to Flicker’s side")
  expect tab.attribute(css(".spotlit"), "data-arc") == "37-78"
  tab.hover("Arc 37–55: C4, length 3.46, shared")
  expect tab.attribute(css(".spotlit"), "data-arc") == "37-55"
  tab.hover(css("h1"))
  expect tab.count(css(".spotlit")) == 0
}

test "a string's length can be read from the keyboard, as it can with the pointer" {
  tab = open_tab("/")
  if each(true, false) {
    tab.press_in(socket(46), "tab")
  } else {
    tab.hover(css("li:first-child > .string"))
  }

  wait(1s)
  expect tab.texts(role(:tooltip)) == ["Arc 30–37: E4, length 2.65, shared"]
}

test "the strings are as long as their arcs, to one scale" {
  tab = open_tab("/")
  heights = tab.bounding_boxes(css(".wire")).map(box => box.height)
  steps_each = heights.map(height => (4.0 * height / heights[4]).to_fixed(2))
  expect steps_each == ["2.65", "2.65", "3.46", "4.00", "4.00"]
}

fn open_muted_duel() -> BrowserTab {
  tab = open_tab("/")
  tab.click("Sound")
  start_duel(tab, "A friend")
  tab
}

// The ends and the note that are drawn for each match, as in "37–78 A3".
fn drawn(tab: BrowserTab, selector: Str) -> List<Text> {
  ends = tab.texts(css("{selector} .ends span"))
  notes = tab.texts(css("{selector} b"))
  List.filled_by(notes.size, i => "{ends[2 * i]}–{ends[2 * i + 1]} {notes[i]}")
}

// What a screen reader is told of each arc on the harp, in order.
fn spoken(tab: BrowserTab) -> List<Text> {
  List.filled_by(
    tab.count(css(".string")),
    i => tab.name_of(css("li:nth-child({i + 1}) > .string")),
  ) + tab.texts(css(".new-arc .sr-only"))
}

test "with the sound off, the harp shows which arcs a preview keeps, breaks and makes" {
  tab = open_muted_duel()
  unmarked = spoken(tab)
  tab.hover(socket(59))
  expect drawn(tab, ".new-arc") == ["37–59 A4", "59–78 A4"]
  expect drawn(tab, ".string.breaking") == ["37–78 A3"]
  expect drawn(tab, ".string:not(.breaking)") == ["30–37 E4", "55–62 E4", "37–55 C4", "14–55 A3"]
  expect tab.is_visible("5 arcs join 6 coils · length 16.8")
  expect spoken(tab) == [
    "Arc 30–37: E4, length 2.65, shared, would stay",
    "Arc 55–62: E4, length 2.65, shared, would stay",
    "Arc 37–55: C4, length 3.46, shared, would stay",
    "Arc 14–55: A3, length 4.00, worth 4 to Amber’s side, would stay",
    "Arc 37–78: A3, length 4.00, worth 4 to Blue’s side, would break",
    "Arc 37–59: A4, length 2.00, shared, would be new",
    "Arc 59–78: A4, length 2.00, shared, would be new",
  ]

  tab.hover(css("h1"))
  expect unmarked.size == 5 and spoken(tab) == unmarked
  expect tab.count(css(".breaking, .new-arc")) == 0
}

fn as_drawn(web: [Arc]) -> List<Text> {
  web
    .sorted_by(arc => arc.rank())
    .map(arc => "{arc.low()}–{arc.high()} {pitch.name(pitch.note_of(arc))}")
}

test "every note that a preview sounds is on the harp, which marks the whole change to the web" {
  set_time_limit(120s)
  var dice = random.new(each(0..3))
  var duel = Duel(openings.board(0))
  tab = open_duel("A friend")
  while not duel.is_over() {
    (move, present) = (draw_move(duel, edit dice), as_drawn(duel.board().arcs))
    expect duel.play(move)
    next = as_drawn(duel.board().arcs)
    if move.source() is some(from) { tab.click(socket(from)) }
    (heading, plucked) = (tab.texts(css(".chord header")), Speaker.pluck.calls.size)
    tab.hover(socket(move.target()))
    wait(200ms)

    heard = Speaker.pluck.calls[plucked..].flat_map(call => as_drawn(call.args.arcs))
    expect heard == next.filter(arc => not present.has(arc))
    expect drawn(tab, ".new-arc") == heard
    expect drawn(tab, ".string") == present and tab.texts(css(".chord header")) == heading
    expect drawn(tab, ".string.breaking") == present.filter(arc => not next.has(arc))

    words = spoken(tab)
    for i, arc in present + heard {
      fate = if i >= present.size { "be new" } else if next.has(arc) { "stay" } else { "break" }
      expect words[i].starts_with("Arc {arc.replace(" ", ": ")},")
      expect words[i].ends_with(", would {fate}")
    }

    tab.click(socket(move.target()))
  }
}

// Each end and note has its own room, inside the harp and the window.
fn expect_legible(tab: BrowserTab) {
  wait(1s)
  frame = tab.bounding_box(css(".chord section"))
  labels = tab.bounding_boxes(css(".chord section :is(h2, p, .ends, b)"))
  for i, label in labels {
    expect frame.x <= label.x and label.x + label.width <= frame.x + frame.width
    expect frame.y <= label.y and label.y + label.height <= frame.y + frame.height
    expect labels[..i].all(other => not other.overlaps(label))
  }

  expect not tab.overflows_horizontally(css("html, .ends, .chord section b"))
}

test "a phone has room for thirteen strings, six of them breaking, and six new arcs" {
  tab = open_muted_duel()
  tab.resize(390, 800)
  for number in [45, 46, 35, 57, 47, 36, 56, 58, 35] { tab.click(socket(number)) }
  tab.hover(socket(44))
  expect drawn(tab, ".string").size == 13
  expect drawn(tab, ".string.breaking")
    == ["35–36 A5", "35–45 A5", "35–46 A5", "45–55 A5", "55–62 E4", "14–35 C4"]
  expect drawn(tab, ".new-arc")
    == ["36–46 A5", "44–45 A5", "44–55 A5", "45–46 A5", "44–62 E4", "14–44 D4"]
  expect_legible(tab)
}

// Nine is the most that a search could find.
test "a small phone has room for nine new arcs" {
  moves: List<Move> = [
    :shift(14, 36), :shift(37, 71), :shift(30, 31), :shift(62, 48), :shift(55, 80), :shift(78, 84),
    :plant(74), :plant(45), :plant(50), :plant(42), :plant(8), :plant(57), :plant(13), :plant(9),
  ]

  tab = open_saved(Saved { rival: :friend, moves }, is_muted: false, window: (320, 640))
  tab.click(socket(36))
  tab.hover(socket(64))
  expect drawn(tab, ".new-arc").size == 9
  expect_legible(tab)
}
