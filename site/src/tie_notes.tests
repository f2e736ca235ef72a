import test_tabs { css, open_tab }
import ./page_helpers { Silent, open_duel, shows_arcs, socket }
import ./speaker { Speaker }

with test_tabs, Speaker = Silent {}

test "a tie is shown before the move that makes it, and after" {
  tab = open_tab("/")
  expect tab.count(css(".tie, .tied")) == 0

  // Socket 1 is as far from 37 as from 55.
  tab.click(socket(14))
  tab.hover(socket(1))
  expect tab.texts(css(".tie")) == ["1–37 beats 1–55."]
  tab.click(socket(1))
  expect tab.texts(css(".tie")) == ["1–37 beats 1–55."]
  expect tab.attribute(css(".tied"), "data-arc") == "1-55"
  expect tab.count(css(".bolt[data-arc='1-37']")) == 1
}

test "each of eight ties is named and dotted, in a preview and after the move" {
  tab = open_duel("A friend")
  for number in [46, 47, 36, 35, 45, 56] { tab.click(socket(number)) }
  named: List<Text> = [
    "35–46 beats 36–46.", "36–47 beats 37–47.", "35–46 beats 45–46.", "36–47 beats 46–47.",
    "45–56 beats 46–56.", "46–57 beats 47–57.", "45–56 beats 55–56.", "46–57 beats 56–57.",
  ]

  tab.hover(socket(57))
  for is_played in [false, true] {
    if is_played { tab.click(socket(57)) }
    expect tab.texts(css(".tie")) == named
    expect tab.count(css(".tied")) == 8 and tab.count(css(".tie-label")) == 8
    for loser in ["36-46", "37-47", "45-46", "46-47", "46-56", "47-57", "55-56", "56-57"] {
      expect tab.count(css(".tied[data-arc='{loser}']")) == 1
    }
  }

  expect shows_arcs(tab, [
    "35-36", "35-45", "35-46", "36-37", "36-47", "45-55", "45-56", "46-57", "30-37", "55-62",
    "14-35", "57-78",
  ])
  expect tab.count(css(".note")) == 12
}

test "the order for ties can be read off the page" {
  tab = open_tab("/")
  expect tab.texts(css(".ties")) == ["Between equal arcs, the lower socket numbers win."]
  expect tab.texts(css(".socket text")) == List.filled_by(91, i => "{i + 1}")
}
