import test_tabs { css, open_tab, role, wait }
import ./page_helpers { Silent, socket }
import ./speaker { Speaker }

with test_tabs, Speaker = Silent {}

test "the harp has each arc's note, shortest first, with equal arcs in socket order" {
  tab = open_tab("/")
  expect tab.texts(css(".note")) == ["E4", "E4", "C4", "A3", "A3"]
  expect tab.texts(css(".ends span"))
    == ["30", "37", "55", "62", "37", "55", "14", "55", "37", "78"]
  expect tab.is_visible("5 arcs join 6 coils · length 16.8")

  tab.click(socket(59))
  expect tab.texts(css(".note")) == ["A4", "A4", "E4", "E4", "C4", "A3"]
  expect tab.is_visible("6 arcs join 7 coils · length 16.8")
}

test "pointing at a string picks out its arc on the stage" {
  tab = open_tab("/")
  tab.hover("Arc 37–78: A3, length 4.00, worth 4 to Flicker’s side")
  expect tab.attribute(css(".spotlit"), "data-arc") == "37-78"
  tab.hover("Arc 37–55: C4, length 3.46, shared")
  expect tab.attribute(css(".spotlit"), "data-arc") == "37-55"
  tab.hover(css("h1"))
  expect tab.count(css(".spotlit")) == 0
}

test "a string's length can be read from the keyboard, as it can with the pointer" {
  tab = open_tab("/")
  if each(true, false) {
    tab.press_in(socket(46), "tab")
  } else {
    tab.hover(css("li:first-child > .string"))
  }

  wait(1s)
  expect tab.texts(role(:tooltip)) == ["Arc 30–37: E4, length 2.65, shared"]
}

test "the strings are as long as their arcs, to one scale" {
  tab = open_tab("/")
  heights = tab.bounding_boxes(css(".wire")).map(box => box.height)
  steps_each = heights.map(height => (4.0 * height / heights[4]).to_fixed(2))
  expect steps_each == ["2.65", "2.65", "3.46", "4.00", "4.00"]
}
