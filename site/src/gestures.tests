import test_tabs { BrowserTab, css, open_tab, wait }
import ./page_helpers { coils, open_duel, open_phone, prompt, socket, start_duel, start_match }
import ./saved { Saved }

with test_tabs

fn is_untouched(tab: BrowserTab) -> Bool {
  coils(tab, "amber") == ["14", "30", "55"] and tab.count(css(".lifted, .ghost.coil")) == 0
}

test "a coil can be dragged to an empty socket" {
  tab = open_tab("/")
  tab.drag(socket(30), socket(59))
  expect coils(tab, "amber") == ["14", "59", "55"] and tab.count(css(".turn")) == 1
}

test "a coil that's dropped on another, or off the stage, goes back" {
  tab = open_tab("/")
  for target in [socket(37), socket(14), css("h1")] {
    tab.drag(socket(30), target)
    expect is_untouched(tab)
  }
}

test "sliding off an empty socket or a rival's coil makes no move" {
  tab = open_tab("/")
  tab.drag(socket(1), socket(59))
  tab.drag(socket(37), socket(59))
  expect is_untouched(tab) and coils(tab, "blue") == ["78", "62", "37"]
}

// Presses the middle of a socket, and lets go a third of a step to the right.
fn click_unsteadily(tab: BrowserTab, number: Int) {
  box = tab.bounding_box(socket(number))
  tab.point_at(socket(number), box.width / 2.0, box.height / 2.0)
  tab.pointer_down()
  tab.point_at(socket(number), box.width / 2.0 + box.width / 3.0, box.height / 2.0)
  tab.pointer_up()
}

test "an unsteady click is still a click" {
  tab = open_duel("A friend")
  click_unsteadily(tab, 30)
  expect tab.texts(css(".lifted")) == ["30"] and tab.count(css(".turn")) == 0
  click_unsteadily(tab, 6)
  expect coils(tab, "amber") == ["14", "6", "55"] and tab.count(css(".turn")) == 1
}

test "Escape abandons a drag" {
  tab = open_tab("/")
  tab.hover(socket(30))
  tab.pointer_down()
  tab.hover(socket(59))
  expect tab.texts(css(".ghost.coil")) == ["59"] and tab.texts(css(".lifted")) == ["30"]
  tab.press("escape")
  tab.hover(socket(58))
  tab.pointer_up()
  expect is_untouched(tab)
}

test "a first tap previews a move, and a second on the same socket makes it" {
  tab = open_phone(390, 800)
  tab.tap(socket(1))
  tab.tap(socket(59))
  expect tab.texts(css(".ghost.coil")) == ["59"] and coils(tab, "amber").size == 3
  expect tab.has_text(css(".prompt"), "Tap again to play it.")
  tab.tap(socket(59))
  expect coils(tab, "amber") == ["14", "30", "55", "59"]
}

test "after a tap on the stage, a hint asks for a tap too, until a key is used there" {
  tab = open_phone(390, 800)
  tab.tap(socket(1))
  tab.tap("Hint")
  expect tab.count(css(".hinted")) == 1 and prompt(tab).ends_with("Tap again to play it.")
  tab.press("left")
  expect tab.count(css(".ghost.coil")) == 1 and not prompt(tab).contains("Tap again")
}

test "a finger drags a coil, unless the touch is interrupted" {
  tab = open_phone(390, 800)
  tab.finger_down(socket(30), 10.0, 10.0)
  tab.finger_move(socket(59), 10.0, 10.0)
  tab.cancel_touch()
  expect is_untouched(tab)

  tab.finger_down(socket(30), 10.0, 10.0)
  tab.finger_move(socket(59), 10.0, 10.0)
  tab.finger_up()
  expect coils(tab, "amber") == ["14", "59", "55"]
}

test "a second finger puts a dragged coil back, and one finger can then drag it again" {
  tab = open_phone(390, 800)
  start_duel(tab, "A friend")
  tab.finger_down(socket(30), 10.0, 10.0)
  tab.finger_move(socket(59), 10.0, 10.0)
  tab.finger_down(socket(1), 10.0, 10.0, finger: 2)
  expect is_untouched(tab)
  tab.finger_up(finger: 2)
  tab.finger_up()
  expect is_untouched(tab) and tab.texts(css(".to-move h2")) == ["Amber"]

  tab.finger_down(socket(30), 10.0, 10.0)
  tab.finger_move(socket(59), 10.0, 10.0)
  tab.finger_up()
  expect coils(tab, "amber") == ["14", "59", "55"]
}

test "a pinch that touches a coil plays nothing, and leaves no coil lifted" {
  set_time_limit(120s)

  // The first finger goes this far down, and the second as far up.
  (first, second, spread) = each(
    (socket(66), socket(55), 60.0),
    (socket(55), css(".prompt"), -60.0),
    (socket(14), socket(55), -60.0),
  )

  tab = open_phone(390, 844)
  start_match(tab, "Surge")
  tab.finger_down(first, 15.0, 15.0)
  tab.finger_down(second, 15.0, 15.0, finger: 2)
  tab.finger_move(first, 15.0, 15.0 + spread)
  tab.finger_move(second, 15.0, 15.0 - spread, finger: 2)
  tab.finger_up()
  tab.finger_up(finger: 2)
  expect is_untouched(tab) and tab.count(css(".turn, .practice")) == 0
}

test "a coil that a tap has lifted stays lifted through a pinch, and two taps then move it" {
  tab = open_phone(390, 844, Saved { rival: :friend })
  tab.tap(socket(30))
  tab.finger_down(socket(66), 15.0, 15.0)
  tab.finger_down(socket(45), 15.0, 15.0, finger: 2)
  tab.finger_up()
  tab.finger_up(finger: 2)
  expect tab.texts(css(".lifted")) == ["30"]
  tab.tap(socket(6))
  wait(1s)
  expect prompt(tab)
    == "Move 30 to 6: Blue scores 4, and Amber’s arcs are worth 4. Risky! Tap again to play it."
  tab.tap(socket(6))
  expect coils(tab, "amber") == ["14", "6", "55"] and tab.count(css(".turn")) == 1
}

// The browser tells only the element itself that such a finger has lifted.
test "a pinch ends when its last finger lifts, even from words that have gone" {
  tab = open_phone(390, 800)
  tab.finger_down(socket(30), 10.0, 10.0)
  tab.finger_move(socket(21), 10.0, 10.0)
  wait(1s)
  tab.finger_down(css(".risky"), 20.0, 8.0, finger: 2)
  tab.finger_up()
  tab.finger_up(finger: 2)
  expect is_untouched(tab)
  for _ in 0..2 { tab.press_in(socket(1), "enter") }
  expect coils(tab, "amber") == ["14", "30", "55", "1"]
}

test "the arrow keys and Enter lift a coil and move it" {
  tab = open_tab("/")
  tab.focus(socket(46))
  for key in ["down", "left", "left", "enter", "up"] { tab.press(key) }
  expect tab.is_focused(socket(44)) and tab.has_text(css(".prompt"), "Move 55 to 44")
  tab.press("enter")
  expect coils(tab, "amber") == ["14", "30", "44"]
  expect tab.count(css(".arena [tabindex='0']")) == 1
}

test "the right arrow goes right, and stops at the edge of the stage" {
  tab = open_tab("/")
  tab.focus(socket(50))
  for _ in 0..2 {
    tab.press("right")
    expect tab.is_focused(socket(51))
  }
}
