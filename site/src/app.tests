import test_tabs { css, open_tab }

with test_tabs

test "the first screen shows six coils, their five arcs, and what two of those are worth" {
  tab = open_tab("/")
  expect tab.texts(css(".coil.amber")) == ["14", "30", "55"]
  expect tab.texts(css(".coil.blue")) == ["78", "62", "37"]
  expect tab.count(css(".bolt")) == 5
  expect tab.attribute(css(".bolt.amber"), "data-arc") == "14-55"
  expect tab.attribute(css(".bolt.blue"), "data-arc") == "37-78"
  expect tab.texts(css(".tag")) == ["+4", "+4"]
}
