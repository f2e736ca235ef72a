// A player can trust the preview: it's there when they aim, and it's what a key plays.
import test_tabs { BrowserTab, css, open_tab }
import ./page_helpers { Silent, socket, start_duel }
import ./speaker { Speaker }

with test_tabs, Speaker = Silent {}

fn open_duel(rival: Str) -> BrowserTab {
  tab = open_tab("/")
  start_duel(tab, rival)
  tab
}

fn prompt(tab: BrowserTab) -> Text { tab.texts(css(".prompt"))[0] }

fn told(tab: BrowserTab) -> List<Text> { tab.texts(css(".turn")) }

test "a key plays where the mouse has pointed since a hint" {
  tab = open_duel("A friend")
  tab.click("Hint")
  tab.hover(socket(1))
  tab.press(each("enter", "space"))
  expect told(tab) == ["Amber planted at 1. Blue scored 4."]
}

test "a key moves a clicked coil to where the mouse points" {
  tab = open_duel("A friend")
  tab.click(socket(30))
  tab.hover(socket(59))
  tab.press(each("enter", "space"))
  expect told(tab) == ["Amber moved 30 to 59, breaking 37–78. Blue scored 0."]
}

test "with nothing previewed, a key previews the focused socket, and a second press plays it" {
  key = each("enter", "space")
  tab = open_duel("A friend")
  tab.focus(socket(46))
  tab.hover(socket(1))
  tab.hover(css("h1"))
  tab.press(key)
  expect told(tab) == []
  expect prompt(tab) == "Plant at 46: Blue scores 4, and Amber’s arcs are worth 6."
  tab.press(key)
  expect told(tab) == ["Amber planted at 46. Blue scored 4."]
}
