import test_tabs { css, open_tab, wait }
import ./page_helpers { Silent, socket, wait_for_reply }
import ./pitch
import ./web { Arc }

with test_tabs, Speaker = Silent {}

fn notes(arcs: [Arc]) -> List<Text> {
  arcs.sorted_by(arc => arc.rank()).map(arc => pitch.name(pitch.note_of(arc)))
}

fn chord() -> List<Text> { notes(Speaker.sing.calls.last()?.args.arcs else []) }

test "the page is silent until it's touched, and then sings the harp's chord as it changes" {
  tab = open_tab("/")
  tab.hover(socket(59))
  wait(1s)
  expect Speaker.sing.calls.is_empty() and Speaker.pluck.calls.is_empty()
  tab.click(socket(59))
  expect chord() == ["A4", "A4", "E4", "E4", "C4", "A3"]
  wait_for_reply()
  expect chord() == tab.texts(css(".note")) and chord() != ["A4", "A4", "E4", "E4", "C4", "A3"]
}

test "a preview plucks its new arcs, and a harp string plucks its own" {
  tab = open_tab("/")
  tab.click(css("h1"))
  tab.hover(socket(59))
  wait(1s)
  tab.hover("Arc 37–55: C4, length 3.46, shared")
  expect Speaker.pluck.calls.map(call => notes(call.args.arcs)) == [["A4", "A4"], ["C4"]]
}

test "muting silences the chord, hides nothing, and is remembered" {
  tab = open_tab("/")
  tab.click(socket(59))
  heard = tab.texts(css("main"))
  tab.click("Sound")
  expect chord() == [] and tab.texts(css("main")) == heard
  wait_for_reply()
  expect chord() == []

  tab.reload()
  expect tab.attribute("Sound", "aria-pressed") == "false"
  tab.click("Sound")
  expect chord() == tab.texts(css(".note"))
}

test "a hidden tab is silent" {
  tab = open_tab("/")
  tab.click(css("h1"))
  tab.hide()
  expect chord() == []
  tab.show()
  expect chord() == ["E4", "E4", "C4", "A3", "A3"]
}
