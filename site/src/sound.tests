import test_tabs { BrowserTab, css, open_tab, wait }
import ./helpers { pairs, return_duel, sample_duel }
import ./page_helpers {
  Silent, make_moves, start_match, play_friendly_duel, shift, socket, start_duel, wait_for_reply,
}
import ./pitch
import ./web { Arc }

with test_tabs, Speaker = Silent {}

fn notes(arcs: [Arc]) -> List<Text> {
  arcs.sorted_by(arc => arc.rank()).map(arc => pitch.name(pitch.note_of(arc)))
}

fn chord() -> List<Text> { notes(Speaker.sing.calls.last()?.args.arcs else []) }

fn plucks() -> List<List<Text>> { Speaker.pluck.calls.map(call => notes(call.args.arcs)) }

test "the page is silent until it's touched, and then sings the harp's chord as it changes" {
  tab = open_tab("/")
  tab.hover(socket(59))
  wait(1s)
  expect Speaker.sing.calls.is_empty() and Speaker.pluck.calls.is_empty()
  tab.click(socket(59))
  expect chord() == ["A4", "A4", "E4", "E4", "C4", "A3"]
  wait_for_reply()
  expect chord() == tab.texts(css(".note")) and chord() != ["A4", "A4", "E4", "E4", "C4", "A3"]
}

test "a preview plucks its new arcs, and a harp string plucks its own" {
  tab = open_tab("/")
  tab.click(css("h1"))
  tab.hover(socket(59))
  wait(1s)
  tab.hover("Arc 37–55: C4, length 3.46, shared, would stay")
  expect plucks() == [["A4", "A4"], ["C4"]]
}

test "a string that went while it had the focus isn't plucked or picked out afterward" {
  tab = open_tab("/")
  tab.click(socket(59))
  tab.focus("Arc 37–59: A4, length 2.00, shared")
  expect plucks() == [["A4"]]
  for key in ["u", "m", "m"] { tab.press(key) }
  expect plucks() == [["A4"]]
  tab.click(socket(59))
  expect tab.count(css(".spotlit")) == 0
}

test "muting silences the chord, hides nothing, and is remembered" {
  tab = open_tab("/")
  tab.click(socket(59))
  heard = tab.texts(css("main"))
  tab.click("Sound")
  expect chord() == [] and tab.texts(css("main")) == heard
  wait_for_reply()
  expect chord() == []

  tab.reload()
  expect tab.attribute("Sound", "aria-pressed") == "false"
  tab.click("Sound")
  expect chord() == tab.texts(css(".note"))
}

test "clicking Sound before anything else makes no sound" {
  tab = open_tab("/")
  tab.click("Sound")
  expect Speaker.sing.calls.all(call => call.args.arcs.is_empty())
}

test "a hidden tab is silent" {
  tab = open_tab("/")
  tab.click(css("h1"))
  tab.hide()
  expect chord() == []
  tab.show()
  expect chord() == ["E4", "E4", "C4", "A3", "A3"]
}

// Does each thing that makes a sound: a preview, a harp string, moves, the salute and a playback.
fn make_every_sound(tab: BrowserTab) {
  tab.hover(socket(59))
  wait(1s)
  tab.hover("Arc 37–55: C4, length 3.46, shared, would stay")
  play_friendly_duel(tab)
  wait(3s)
  tab.click("Play it back")
  wait(20s)
}

test "the winner's arcs are plucked when the duel ends, and again after a playback" {
  tab = open_tab("/")
  tab.click(css("h1"))
  make_every_sound(tab)
  expect plucks() == [["A4", "A4"], ["C4"], ["A3"], ["A3"]]
  expect pairs(Speaker.pluck.calls[2].args.arcs) == [(37, 78)]
}

test "the salute runs up through all the winner's arcs, from the lowest" {
  tab = open_tab("/")
  start_duel(tab, "A friend")
  tab.click(socket(1))
  shift(tab, 62, 71)
  for _ in 0..3 {
    for (from, to) in [(30, 21), (71, 62), (21, 30), (62, 71)] { shift(tab, from, to) }
  }

  shift(tab, 30, 21)
  shift(tab, 71, 62)
  wait(3s)
  expect tab.has_text(css(".verdict"), "Amber wins")
  expect Speaker.pluck.calls.flat_map(call => pairs(call.args.arcs)) == [(14, 55), (1, 14)]
}

test "a match salutes the first duel's winner, and then the match's, but not partway through a playback" {
  tab = open_tab("/")
  start_match(tab, "A friend")
  make_moves(tab, sample_duel())
  wait(3s)
  tab.click("Second duel")
  make_moves(tab, return_duel())
  wait(3s)
  tab.click("Play it back")
  wait(25s)

  // Amber took the second duel, but the match is drawn, so it's the shared arcs that run up.
  expect Speaker.pluck.calls.flat_map(call => pairs(call.args.arcs))
    == [(37, 78), (37, 55), (55, 62), (30, 37)]
}

test "while it's muted, no preview, string, move, salute or playback makes a sound" {
  tab = open_tab("/")
  tab.click(css("h1"))
  tab.click("Sound")
  sung_before = Speaker.sing.calls.size
  make_every_sound(tab)
  expect plucks() == [] and chord() == []
  expect Speaker.sing.calls[sung_before..].all(call => call.args.arcs.is_empty())
}

test "a page that's muted first of all, by mouse, finger or key, never makes a sound" {
  tab = open_tab("/")
  match each(0..3) {
    0 => tab.click("Sound")
    1 => tab.tap("Sound")
    else => tab.press("m")
  }

  tab.click(socket(59))
  wait_for_reply()
  expect plucks() == [] and Speaker.sing.calls.all(call => call.args.arcs.is_empty())
  tab.click("Sound")
  expect chord() == tab.texts(css(".note"))
}

test "muting stops a pluck that was about to sound" {
  tab = open_tab("/")
  play_friendly_duel(tab)
  wait(1s)
  tab.press("m")
  wait(3s)

  tab.press("m")
  tab.click("Rematch")
  tab.hover(socket(46))
  tab.press("m")
  wait(1s)
  expect plucks() == []
}

test "muting one tab silences the others" {
  (first, second) = (open_tab("/"), open_tab("/"))
  first.click(css("h1"))
  expect chord() != []
  second.press("m")
  first.hover(socket(59))
  wait(1s)
  expect first.attribute("Sound", "aria-pressed") == "false" and chord() == [] and plucks() == []
}

test "a playback sings each chord of the duel in turn" {
  tab = open_tab("/")
  play_friendly_duel(tab)
  tab.click("Play it back")
  wait(450ms)
  for turns in 0..=16 {
    // Only Blue's arc changes its length, in every other turn.
    blue_note = if turns % 4 < 2 { "A3" } else { "G3" }
    expect chord() == ["E4", "E4", "C4", "A3", blue_note] and tab.texts(css(".note")) == chord()
    wait(900ms)
  }
}
