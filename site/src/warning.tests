import random
import test_tabs { css, role, wait }
import ./page_helpers {
  Silent, draw_move, open_duel, open_muted, prompt, saved_duel, socket, wait_for_reply,
}
import ./speaker { Speaker }

with test_tabs, Speaker = Silent {}

test "once the aim has settled on a risky move, the prompt says so, even with the sound off" {
  tab = open_muted()
  tab.hover(socket(6))
  forecast = "Plant at 6: Flicker scores 4, and your arcs are worth 7."
  expect prompt(tab) == forecast
  wait(100ms)
  expect prompt(tab) == "{forecast} Risky!" and tab.has_text(role(:status), "Risky!")
}

test "the warning goes with its preview, and isn't carried over to the next" {
  tab = open_muted()
  for target in [socket(83), socket(37), css("h1")] {
    tab.hover(socket(6))
    wait(1s)
    expect prompt(tab).contains("Risky!")
    tab.hover(target)
    expect not prompt(tab).contains("Risky!")
    wait(1s)
    expect not prompt(tab).contains("Risky!")
  }
}

test "the warning draws nothing on the stage, and changes no word but its own" {
  tab = open_muted()
  tab.hover(socket(6))
  (drawn, said) = (tab.count(css(".stage *")), tab.screen())
  wait(1s)
  expect tab.count(css(".stage *")) == drawn
  expect tab.screen() != said and tab.screen().replace(" Risky!", "") == said
}

test "through a whole duel, the prompt warns of just the risky moves" {
  set_time_limit(120s)
  tab = open_duel(each("A friend", "Flicker"))
  var dice = random.new(1), warnings = Set<Bool>()
  while tab.count(css(".verdict")) == 0 {
    duel = saved_duel(tab)
    move = draw_move(duel, edit dice)
    if move.source() is some(from) { tab.click(socket(from)) }
    tab.hover(socket(move.target()))
    wait(100ms)
    is_warned = prompt(tab).contains("Risky!")
    expect is_warned == (Risk.of(duel, move) is not none)
    warnings.add(is_warned)
    tab.click(socket(move.target()))
    wait_for_reply()
  }

  expect warnings.size == 2
}
