import test_tabs { css, open_tab, role }
import ./page_helpers { Silent, open_duel, scores, shows_arcs, socket, wait_for_reply }
import ./speaker { Speaker }

with test_tabs, Speaker = Silent {}

test "pointing at a socket shows the rewired web, and changes nothing" {
  tab = open_tab("/")
  tab.hover(socket(59))
  expect tab.texts(css(".prompt")) == ["Plant at 59: Flicker scores 0, and your arcs are worth 4."]
  expect tab.texts(css(".worth")) == ["Arcs worth 4", "Arcs worth 4 → 0"]
  expect tab.attribute(css(".bolt.doomed"), "data-arc") == "37-78"
  expect tab.count(css(".planned[data-arc='37-59']")) == 1
  expect tab.count(css(".planned[data-arc='59-78']")) == 1 and tab.count(css(".trace")) == 2
  expect tab.texts(css(".ghost.coil")) == ["59"]

  tab.hover(css("h1"))
  expect tab.count(css(".doomed, .planned, .ghost.coil")) == 0 and scores(tab) == ["0", "0"]
}

test "the preview of a lifted coil leaves out its old arcs" {
  tab = open_tab("/")
  tab.click(socket(14))
  expect tab.texts(css(".prompt")) == ["Choose an empty socket for coil 14, or put it back."]
  tab.hover(socket(7))
  expect tab.texts(css(".prompt")) == ["Move 14 to 7: Flicker scores 4, and your arcs are worth 5."]
  expect tab.texts(css(".tag.planned")) == ["+5"]
}

test "there's no preview while the page is thinking" {
  tab = open_tab("/")
  tab.click(socket(59))
  tab.hover(socket(1))
  expect tab.texts(css(".prompt")) == ["Flicker is thinking…"] and tab.count(css(".planned")) == 0
}

test "each turn is told in words" {
  tab = open_tab("/")
  tab.click(socket(59))
  expect tab.texts(css(".turn")) == ["You planted at 59, breaking 37–78. Flicker scored 0."]
  expect tab.attribute(css(".trace.broken"), "data-arc") == "37-78"
  wait_for_reply()
  expect tab.has_text(role(:log), "You scored {scores(tab)[0]}.") and tab.count(css(".turn")) == 2
}

test "the points that are scored rise from their arc" {
  tab = open_tab("/")
  tab.click(socket(14))
  tab.click(socket(1))
  expect tab.texts(css(".turn")) == ["You moved 14 to 1. Flicker scored 4."]
  expect tab.texts(css(".payout")) == ["+4"]
}

test "a tie is shown before the move that makes it, and after" {
  tab = open_tab("/")
  expect tab.count(css(".tie, .tied")) == 0

  // Socket 1 is as far from 37 as from 55.
  tab.click(socket(14))
  tab.hover(socket(1))
  expect tab.texts(css(".tie")) == ["1–37 beats 1–55."]
  tab.click(socket(1))
  expect tab.texts(css(".tie")) == ["1–37 beats 1–55."]
  expect tab.attribute(css(".tied"), "data-arc") == "1-55"
  expect tab.count(css(".bolt[data-arc='1-37']")) == 1
}

test "each of eight ties is named and dotted, in a preview and after the move" {
  tab = open_duel("A friend")
  for number in [46, 47, 36, 35, 45, 56] { tab.click(socket(number)) }
  named: List<Text> = [
    "35–46 beats 36–46.", "36–47 beats 37–47.", "35–46 beats 45–46.", "36–47 beats 46–47.",
    "45–56 beats 46–56.", "46–57 beats 47–57.", "45–56 beats 55–56.", "46–57 beats 56–57.",
  ]

  tab.hover(socket(57))
  for is_played in [false, true] {
    if is_played { tab.click(socket(57)) }
    expect tab.texts(css(".tie")) == named
    expect tab.count(css(".tied")) == 8 and tab.count(css(".tie-label")) == 8
    for loser in ["36-46", "37-47", "45-46", "46-47", "46-56", "47-57", "55-56", "56-57"] {
      expect tab.count(css(".tied[data-arc='{loser}']")) == 1
    }
  }

  expect shows_arcs(tab, [
    "35-36", "35-45", "35-46", "36-37", "36-47", "45-55", "45-56", "46-57", "30-37", "55-62",
    "14-35", "57-78",
  ])
  expect tab.count(css(".note")) == 12
}

test "the order for ties can be read off the page" {
  tab = open_tab("/")
  expect tab.texts(css(".ties")) == ["Between equal arcs, the lower socket numbers win."]
  expect tab.texts(css(".socket text")) == List.filled_by(91, i => "{i + 1}")
}
