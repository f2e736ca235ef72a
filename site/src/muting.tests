// The Sound button hides nothing. Two browsers take the same steps, one of them muted, and have to
// show the same at every moment.
import clock { FakeRandom }
import test_tabs { BrowserTab, css, open_tab, wait }
import ./helpers { return_duel, sample_duel }
import ./page_helpers { Silent, make_moves, shift, socket, start_duel, start_match }
import ./speaker { Speaker }

with test_tabs, Speaker = Silent {}

// What the stage shows by a shape or a color, and not in words.
const marks: List<Text> = [
  ".amber", ".blue", ".shared", ".doomed", ".planned", ".ghost", ".lifted", ".hinted", ".spotlit",
  ".tied", ".broken", ".breaking", ".new-arc", ".ripple", ".to-move",
]

// Every element that shows, what a screen reader is told, and the marks.
fn sight(tab: BrowserTab) -> (List<Text>, Text, List<Int>) {
  (
    tab.texts(css("main *")),
    tab.screen().replace("[Sound, on]", "[Sound]"),
    marks.map(mark => tab.count(css(mark))),
  )
}

data Twins { heard: BrowserTab, muted: BrowserTab }

// Each page gets the same random numbers, so that it makes the same replies.
fn open_twin(browser: Str) -> BrowserTab {
  with Random = FakeRandom() { open_tab("/", browser: browser) }
}

fn Twins.new() -> Twins {
  twins = Twins { heard: open_twin("heard"), muted: open_twin("muted") }
  twins.heard.click(css("h1"))
  twins.muted.click("Sound")
  expect twins.heard.attribute("Sound", "aria-pressed") == "true"
  expect twins.muted.attribute("Sound", "aria-pressed") == "false"
  twins
}

fn Twins.both(self, step: fn(BrowserTab)) {
  step(@heard)
  step(@muted)
  expect sight(@muted) == sight(@heard)
}

fn Twins.wait(self, time: Duration) {
  wait(time)
  expect sight(@muted) == sight(@heard)
}

test "muting hides nothing of a preview, a tie, a string or a hint" {
  twins = Twins()
  twins.both(tab => tab.hover(socket(59)))
  twins.wait(1s)
  expect twins.muted.count(css(".doomed.bolt")) == 1

  twins.both(tab => tab.hover("Arc 37–55: C4, length 3.46, shared, would stay"))
  expect twins.muted.count(css(".spotlit")) == 1

  twins.both(tab => tab.click("Hint"))
  expect twins.muted.count(css(".hinted")) == 1
  twins.both(tab => tab.press("escape"))

  twins.both(tab => tab.click(socket(14)))
  twins.both(tab => tab.hover(socket(1)))
  expect twins.muted.texts(css(".tie")) == ["1–37 beats 1–55."]
  twins.both(tab => tab.click(socket(1)))
  expect twins.muted.is_visible("Flicker is thinking…")
}

test "muting doesn't hide that a move is risky" {
  twins = Twins()
  for (number, warnings) in [(6, 1), (83, 0), (59, 1)] {
    twins.both(tab => tab.hover(socket(number)))
    twins.wait(100ms)
    expect twins.muted.count(css(".risky")) == warnings
  }
}

test "muting hides nothing of the page's reply" {
  twins = Twins()
  twins.both(tab => tab.click(socket(59)))
  twins.wait(2s)
  expect twins.muted.count(css(".turn")) == 2
  twins.both(tab => tab.click("Undo"))
}

test "muting hides nothing of a duel, its verdict or its playback" {
  set_time_limit(120s)
  twins = Twins()
  twins.both(tab => start_duel(tab, "A friend"))
  for _ in 0..4 {
    for (from, to) in [(30, 59), (78, 85), (59, 30), (85, 78)] {
      twins.both(tab => shift(tab, from, to))
    }
  }

  twins.wait(3s)
  expect twins.muted.is_visible("Rematch") and twins.muted.count(css(".banner")) == 1

  twins.both(tab => tab.click("Play it back"))
  for _ in 0..16 {
    expect twins.muted.is_visible("Stop")
    twins.wait(900ms)
  }

  twins.wait(3s)
  expect twins.muted.is_visible("Rematch")
}

test "muting hides nothing of a match" {
  set_time_limit(120s)
  twins = Twins()
  twins.both(tab => start_match(tab, "A friend"))
  twins.both(tab => make_moves(tab, sample_duel()))
  twins.wait(3s)
  twins.both(tab => tab.click("Second duel"))
  twins.both(tab => make_moves(tab, return_duel()))
  twins.wait(3s)
  expect twins.muted.is_visible("The match is drawn, 68 to 68")
}
