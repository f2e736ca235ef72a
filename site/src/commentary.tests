import test_tabs { css, open_tab, role }
import ./page_helpers { Silent, scores, socket, wait_for_reply }
import ./speaker { Speaker }

with test_tabs, Speaker = Silent {}

test "pointing at a socket shows the rewired web, and changes nothing" {
  tab = open_tab("/")
  tab.hover(socket(59))
  expect tab.texts(css(".prompt")) == ["Plant at 59: Flicker scores 0, and your arcs are worth 4."]
  expect tab.texts(css(".worth")) == ["Arcs worth 4", "Arcs worth 4 → 0"]
  expect tab.attribute(css(".bolt.doomed"), "data-arc") == "37-78"
  expect tab.count(css(".planned[data-arc='37-59']")) == 1
  expect tab.count(css(".planned[data-arc='59-78']")) == 1 and tab.count(css(".trace")) == 2
  expect tab.texts(css(".ghost.coil")) == ["59"]

  tab.hover(css("h1"))
  expect tab.count(css(".doomed, .planned, .ghost.coil")) == 0 and scores(tab) == ["0", "0"]
}

test "the preview of a lifted coil leaves out its old arcs" {
  tab = open_tab("/")
  tab.click(socket(14))
  expect tab.texts(css(".prompt")) == ["Choose an empty socket for coil 14, or put it back."]
  tab.hover(socket(7))
  expect tab.texts(css(".prompt")) == ["Move 14 to 7: Flicker scores 4, and your arcs are worth 5."]
  expect tab.texts(css(".tag.planned")) == ["+5"]
}

test "there's no preview while the page is thinking" {
  tab = open_tab("/")
  tab.click(socket(59))
  tab.hover(socket(1))
  expect tab.texts(css(".prompt")) == ["Flicker is thinking…"] and tab.count(css(".planned")) == 0
}

test "each turn is told in words" {
  tab = open_tab("/")
  tab.click(socket(59))
  expect tab.texts(css(".turn")) == ["You planted at 59, breaking 37–78. Flicker scored 0."]
  expect tab.attribute(css(".trace.broken"), "data-arc") == "37-78"
  wait_for_reply()
  expect tab.has_text(role(:log), "You scored {scores(tab)[0]}.") and tab.count(css(".turn")) == 2
}

test "the points that are scored rise from their arc" {
  tab = open_tab("/")
  tab.click(socket(14))
  tab.click(socket(1))
  expect tab.texts(css(".turn")) == ["You moved 14 to 1. Flicker scored 4."]
  expect tab.texts(css(".payout")) == ["+4"]
}
