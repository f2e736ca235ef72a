// The first screen, and the first moves on it.
import test_tabs { css, open_tab, wait }
import ./page_helpers { coils, prompt, scores, shows_arcs, socket, wait_for_reply }

with test_tabs

test "the first screen shows six coils, their five arcs, and what two of those are worth" {
  tab = open_tab("/")
  expect tab.texts(css(".coil.amber")) == ["14", "30", "55"]
  expect tab.texts(css(".coil.blue")) == ["78", "62", "37"]
  expect tab.count(css(".bolt")) == 5
  expect tab.attribute(css(".bolt.amber"), "data-arc") == "14-55"
  expect tab.attribute(css(".bolt.blue"), "data-arc") == "37-78"
  expect tab.texts(css(".tag")) == ["+4", "+4"]
}

test "the first turn goes as README.md shows it" {
  tab = open_tab("/")
  tab.click(css("h1"))
  tab.hover(socket(59))
  wait(1s)
  expect prompt(tab) == "Plant at 59: Flicker scores 0, and your arcs are worth 4. Risky!"
  tab.hover(socket(83))
  wait(1s)
  expect prompt(tab) == "Plant at 83: Flicker scores 0, and your arcs are worth 8."
  tab.click(socket(83))
  expect tab.texts(css(".turn")) == ["You planted at 83, breaking 37–78. Flicker scored 0."]
  expect tab.texts(css(".tag.amber")) == ["+4", "+4"]
}

test "a planted coil breaks the rival's arc before it can score" {
  tab = open_tab("/")
  tab.click("Socket 59")
  expect coils(tab, "amber") == ["14", "30", "55", "59"]
  expect shows_arcs(tab, ["37-59", "59-78", "30-37", "37-55", "55-62", "14-55"])
  expect scores(tab) == ["0", "0"]
  expect tab.texts(css(".worth")) == ["Arcs worth 4", "Arcs worth 0"]
  expect tab.texts(css(".spare")) == ["3 spare coils", "4 spare coils"]
}

test "an arc that's left alone scores for the rival" {
  tab = open_tab("/")
  tab.click("Socket 7")
  expect scores(tab) == ["0", "4"]
  expect tab.texts(css(".points.blue b")) == ["4"] and tab.count(css(".points.amber b")) == 0
}

test "a coil is lifted with one click, and moved with another" {
  tab = open_tab("/")
  tab.click("Socket 30, your coil")
  expect tab.texts(css(".coil.lifted")) == ["30"]
  tab.click("Socket 59")
  expect coils(tab, "amber") == ["14", "59", "55"] and tab.count(css(".coil.lifted")) == 0
}

test "a second click puts a coil back, and a rival's coil can't be lifted or replaced" {
  tab = open_tab("/")
  tab.click("Socket 37, Flicker’s coil")
  expect tab.count(css(".coil.lifted")) == 0
  tab.click(socket(30))
  tab.click(socket(37))
  tab.click(socket(30))
  expect tab.count(css(".coil.lifted")) == 0
  expect coils(tab, "amber") == ["14", "30", "55"] and coils(tab, "blue") == ["78", "62", "37"]
}

test "the page replies once, and clicks while it thinks do nothing" {
  tab = open_tab("/")
  tab.double_click(socket(59))
  tab.click(socket(1))
  tab.click(socket(37))
  expect coils(tab, "blue") == ["78", "62", "37"] and tab.count(css(".coil.lifted")) == 0
  wait_for_reply()
  reply = coils(tab, "blue")
  expect reply != ["78", "62", "37"] and tab.texts(css(".to-move h2")) == ["You"]
  wait_for_reply()
  expect coils(tab, "blue") == reply and coils(tab, "amber") == ["14", "30", "55", "59"]
}

test "clicking about at random breaks nothing" {
  set_time_limit(120s)
  tab = open_tab("/")
  tab.run_random_steps(80)
}
