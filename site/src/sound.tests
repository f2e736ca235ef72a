import test_tabs { BrowserTab, css, open_tab, role, wait }
import ./board { Move }
import ./helpers { pairs, return_duel, sample_duel }
import ./page_helpers {
  Silent, make_moves, open_duel, play_friendly_duel, saved_duel, shift, socket, start_duel,
  start_match, wait_for_reply,
}
import ./pitch
import ./risk { Risk }
import ./web { Arc }

with test_tabs, Speaker = Silent {}

fn notes(arcs: [Arc]) -> List<Text> {
  arcs.sorted_by(arc => arc.rank()).map(arc => pitch.name(pitch.note_of(arc)))
}

fn chord() -> List<Text> { notes(Speaker.sing.calls.last()?.args.arcs else []) }

fn plucks() -> List<List<Text>> { Speaker.pluck.calls.map(call => notes(call.args.arcs)) }

fn growls() -> Int { Speaker.growl.calls.size }

test "the page is silent until it's touched, and then sings the harp's chord as it changes" {
  tab = open_tab("/")
  tab.hover(socket(59))
  wait(1s)
  expect Speaker.sing.calls.is_empty() and Speaker.pluck.calls.is_empty() and growls() == 0
  tab.click(socket(59))
  expect chord() == ["A4", "A4", "E4", "E4", "C4", "A3"]
  wait_for_reply()
  expect chord() == tab.texts(css(".note")) and chord() != ["A4", "A4", "E4", "E4", "C4", "A3"]
}

test "a preview plucks its new arcs, and a harp string plucks its own" {
  tab = open_tab("/")
  tab.click(css("h1"))
  tab.hover(socket(59))
  wait(1s)
  tab.hover("Arc 37–55: C4, length 3.46, shared, would stay")
  expect plucks() == [["A4", "A4"], ["C4"]]
}

test "a string that went while it had the focus isn't plucked or picked out afterward" {
  tab = open_tab("/")
  tab.click(socket(59))
  tab.focus("Arc 37–59: A4, length 2.00, shared")
  expect plucks() == [["A4"]]
  for key in ["u", "m", "m"] { tab.press(key) }
  expect plucks() == [["A4"]]
  tab.click(socket(59))
  expect tab.count(css(".spotlit")) == 0
}

test "muting silences the chord, hides nothing, and is remembered" {
  tab = open_tab("/")
  tab.click(socket(59))
  heard = tab.texts(css("main"))
  tab.click("Sound")
  expect chord() == [] and tab.texts(css("main")) == heard
  wait_for_reply()
  expect chord() == []

  tab.reload()
  expect tab.attribute("Sound", "aria-pressed") == "false"
  tab.click("Sound")
  expect chord() == tab.texts(css(".note"))
}

test "clicking Sound before anything else makes no sound" {
  tab = open_tab("/")
  tab.click("Sound")
  expect Speaker.sing.calls.all(call => call.args.arcs.is_empty())
}

test "a hidden tab is silent" {
  tab = open_tab("/")
  tab.click(css("h1"))
  tab.hide()
  expect chord() == []
  tab.show()
  expect chord() == ["E4", "E4", "C4", "A3", "A3"]
}

// Does each thing that makes a sound: a risky preview, a harp string, moves, the salute and a
// playback.
fn make_every_sound(tab: BrowserTab) {
  tab.hover(socket(59))
  wait(1s)
  tab.hover("Arc 37–55: C4, length 3.46, shared, would stay")
  play_friendly_duel(tab)
  wait(3s)
  tab.click("Play it back")
  wait(20s)
}

test "the winner's arcs are plucked when the duel ends, and again after a playback" {
  tab = open_tab("/")
  tab.click(css("h1"))
  make_every_sound(tab)
  expect plucks() == [["A4", "A4"], ["C4"], ["A3"], ["A3"]]
  expect pairs(Speaker.pluck.calls[2].args.arcs) == [(37, 78)]
}

test "the salute runs up through all the winner's arcs, from the lowest" {
  tab = open_duel("A friend")
  tab.click(socket(1))
  shift(tab, 62, 71)
  for _ in 0..3 {
    for (from, to) in [(30, 21), (71, 62), (21, 30), (62, 71)] { shift(tab, from, to) }
  }

  shift(tab, 30, 21)
  shift(tab, 71, 62)
  wait(3s)
  expect tab.has_text(css(".verdict"), "Amber wins")
  expect Speaker.pluck.calls.flat_map(call => pairs(call.args.arcs)) == [(14, 55), (1, 14)]
}

test "a match salutes the first duel's winner, and then the match's, but not partway through a playback" {
  tab = open_tab("/")
  start_match(tab, "A friend")
  make_moves(tab, sample_duel())
  wait(3s)
  tab.click("Second duel")
  make_moves(tab, return_duel())
  wait(3s)
  tab.click("Play it back")
  wait(25s)

  // Amber took the second duel, but the match is drawn, so it's the shared arcs that run up.
  expect Speaker.pluck.calls.flat_map(call => pairs(call.args.arcs))
    == [(37, 78), (37, 55), (55, 62), (30, 37)]
}

test "while it's muted, no preview, string, move, salute or playback makes a sound" {
  tab = open_tab("/")
  tab.click(css("h1"))
  tab.click("Sound")
  sung_before = Speaker.sing.calls.size
  make_every_sound(tab)
  expect plucks() == [] and chord() == [] and growls() == 0
  expect Speaker.sing.calls[sung_before..].all(call => call.args.arcs.is_empty())
}

test "a page that's muted first of all, by mouse, finger or key, never makes a sound" {
  tab = open_tab("/")
  match each(0..3) {
    0 => tab.click("Sound")
    1 => tab.tap("Sound")
    else => tab.press("m")
  }

  tab.click(socket(59))
  wait_for_reply()
  expect plucks() == [] and Speaker.sing.calls.all(call => call.args.arcs.is_empty())
  tab.click("Sound")
  expect chord() == tab.texts(css(".note"))
}

test "muting stops a pluck that was about to sound" {
  tab = open_tab("/")
  play_friendly_duel(tab)
  wait(1s)
  tab.press("m")
  wait(3s)

  tab.press("m")
  tab.click("Rematch")
  tab.hover(socket(46))
  tab.press("m")
  wait(1s)
  expect plucks() == []
}

test "muting one tab silences the others" {
  (first, second) = (open_tab("/"), open_tab("/"))
  first.click(css("h1"))
  expect chord() != []
  second.press("m")
  first.hover(socket(59))
  wait(1s)
  expect first.attribute("Sound", "aria-pressed") == "false" and chord() == [] and plucks() == []
}

test "a playback sings each chord of the duel in turn" {
  tab = open_tab("/")
  play_friendly_duel(tab)
  tab.click("Play it back")
  wait(450ms)
  for turns in 0..=16 {
    // Only Blue's arc changes its length, in every other turn.
    blue_note = if turns % 4 < 2 { "A3" } else { "G3" }
    expect chord() == ["E4", "E4", "C4", "A3", blue_note] and tab.texts(css(".note")) == chord()
    wait(900ms)
  }
}

fn open_awake() -> BrowserTab {
  tab = open_tab("/")
  tab.click(css("h1"))
  tab
}

// How many growls a step brings, once its aim has rested.
fn growls_from(step: fn()) -> Int {
  before = growls()
  step()
  wait(3s)
  growls() - before
}

fn growls_at(tab: BrowserTab, number: Int) -> Int { growls_from(() => tab.hover(socket(number))) }

// Previews each move before it's played, and returns how often each growled.
fn growls_through(tab: BrowserTab, moves: [Move]) -> List<Int> {
  moves.map(move => growls_from(() => {
    if move.source() is some(from) { tab.click(socket(from)) }
    tab.hover(socket(move.target()))
    wait(1s)
    tab.click(socket(move.target()))
  }))
}

test "a risky move growls with its plucks, once however long the pointer rests there" {
  tab = open_awake()
  tab.hover(socket(6))
  wait(69ms)
  expect growls() == 0 and plucks() == []
  wait(1ms)
  expect growls() == 1 and plucks().size == 1
  tab.hover(socket(6))
  wait(1m)
  expect growls() == 1
  expect growls_at(tab, 59) == 1 and growls_at(tab, 6) == 1
}

test "the arrow keys, a first tap and a drag growl too" {
  tab = open_awake()
  expect 1 == growls_from(() => match each(0..3) {
    0 => {
      tab.focus(socket(5))
      tab.press("right")
    }
    1 => tab.tap(socket(6))
    else => {
      tab.hover(socket(30))
      tab.pointer_down()
      tab.hover(socket(21))
    }
  })

  expect tab.count(css(".ghost.coil")) == 1 and tab.count(css(".turn")) == 0
}

test "Hint growls if the move that it lines up is risky" {
  tab = open_awake()
  start_duel(tab, "A friend")
  var heard = Set<Int>()
  for _ in 0..8 {
    count = growls_from(() => tab.press("h"))
    before = saved_duel(tab)
    tab.press("enter")
    move = saved_duel(tab).turns[before.turns.size].move
    expect count == if Risk.of(before, move) is none { 0 } else { 1 }
    heard.add(count)
  }

  expect heard.size == 2
}

test "a move that's safe, or that's worth nothing, is plucked and doesn't growl" {
  tab = open_awake()
  for number in [83, 33, 22] { expect growls_at(tab, number) == 0 }
  tab.click(socket(14))
  expect growls_at(tab, 1) == 0 and plucks().size == 4
}

test "a pointer that sweeps over risky moves only growls where it stops" {
  tab = open_awake()
  for number in [6, 59, 6, 59, 6, 59] {
    tab.hover(socket(number))
    wait(60ms)
  }

  expect growls() == 0
  wait(1s)
  expect growls() == 1
}

test "a preview doesn't growl again when the sound or the tab comes back" {
  tab = open_awake()
  expect growls_at(tab, 6) == 1
  for _ in 0..2 { expect growls_from(() => tab.press("m")) == 0 }
  tab.hide()
  expect growls_from(() => tab.show()) == 0 and plucks().size == 3
}

test "a preview that began in silence growls when its plucks are first heard" {
  tab = open_awake()
  tab.press("m")
  expect growls_at(tab, 6) == 0
  tab.press("m")
  wait(69ms)
  expect growls() == 0 and plucks() == []
  wait(1ms)
  expect growls() == 1 and plucks().size == 1
}

test "a click that wakes the sound as it plays a risky move doesn't growl" {
  tab = open_tab("/")
  expect growls_at(tab, 6) == 0 and growls_from(() => tab.click(socket(6))) == 0
}

test "an aim that's taken while the page thinks only growls once it's previewed" {
  tab = open_duel("Surge")
  tab.click(socket(59))
  tab.hover(socket(1))
  wait(1s)
  expect growls() == 0
  wait_for_reply()
  expect growls() == 1
}

test "with fourteen coils, a move growls if the rival could move a coil to wipe it out" {
  tab = open_duel("A friend")
  for number in [1, 91, 6, 86, 41, 51, 88, 4, 1] { tab.click(socket(number)) }
  expect growls_at(tab, 3) == 1 and growls_at(tab, 2) == 0
}

test "both friends' moves growl, but not a duel's last, and nor does its playback" {
  tab = open_duel("A friend")
  heard = growls_through(tab, sample_duel())
  expect [heard[3], heard[14], heard[15]] == [1, 1, 0]
  before = growls()
  tab.click("Play it back")
  for _ in 0..8 {
    for number in [6, 59] {
      tab.hover(socket(number))
      wait(1s)
    }
  }

  expect growls() == before and tab.is_visible("Rematch")
}

test "in a match's second duel, Blue's moves growl from the first, and Amber's last doesn't" {
  tab = open_tab("/")
  start_match(tab, "A friend")
  make_moves(tab, sample_duel())
  tab.click("Second duel")
  expect growls_at(tab, 86) == 1 and growls_at(tab, 9) == 0
  expect growls_through(tab, return_duel())[14..] == [1, 0]
}

test "a growl is only a warning: one click plays the move, and the match isn't practice" {
  tab = open_tab("/")
  start_match(tab, "Surge")
  expect growls_at(tab, 6) == 1
  expect growls_from(() => tab.click(socket(6))) == 0
  expect saved_duel(tab).turns.size == 2 and saved_duel(tab).turns[0].move == :plant(6)
  expect not tab.is_visible("Practice")
  tab.click("Hint")
  expect tab.is_visible("Practice")
}

test "Rules explains the growl" {
  tab = open_tab("/")
  tab.click("Rules")
  expect tab.has_text(role(:dialog), "The coils growl when you aim at a risky move")
}
