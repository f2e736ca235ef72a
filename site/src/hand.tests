// A player can trust the preview: it's there when they aim, and it's what a key plays.
import random
import test_tabs { BrowserTab, css, open_blank_tab, open_tab, role, wait }
import ./duel { Duel }
import ./page_helpers {
  Silent, open_duel, prompt, saved_duel, socket, start_duel, start_match, wait_for_reply,
}
import ./risk { Risk }
import ./rivals { Rival }
import ./speaker { Speaker }
import ./stage
import ./wording

with test_tabs, Speaker = Silent {}

fn told(tab: BrowserTab) -> List<Text> { tab.texts(css(".turn")) }

test "a key plays where the mouse has pointed since a hint" {
  tab = open_duel("A friend")
  tab.click("Hint")
  tab.hover(socket(1))
  tab.press(each("enter", "space"))
  expect told(tab) == ["Amber planted at 1. Blue scored 4."]
}

test "a key moves a clicked coil to where the mouse points" {
  tab = open_duel("A friend")
  tab.click(socket(30))
  tab.hover(socket(59))
  tab.press(each("enter", "space"))
  expect told(tab) == ["Amber moved 30 to 59, breaking 37–78. Blue scored 0."]
}

test "with nothing previewed, a key previews the focused socket, and a second press plays it" {
  key = each("enter", "space")
  tab = open_duel("A friend")
  tab.focus(socket(46))
  tab.hover(socket(1))
  tab.hover(css("h1"))
  tab.press(key)
  expect told(tab) == []
  expect prompt(tab) == "Plant at 46: Blue scores 4, and Amber’s arcs are worth 6."
  tab.press(key)
  expect told(tab) == ["Amber planted at 46. Blue scored 4."]
}

test "a key that's held previews a move, and doesn't go on to play it" {
  key = each("enter", "space")
  tab = open_duel("A friend")
  tab.press_in(socket(46), "escape")
  tab.key_down(key)
  tab.key_repeat(key)
  tab.key_up(key)
  expect told(tab) == [] and tab.texts(css(".ghost.coil")) == ["46"]
}

test "a click with no pointer, as Ctrl+Space makes, previews its socket before it plays there" {
  tab = open_duel("A friend")
  tab.focus(socket(46))
  tab.hover(socket(1))
  tab.press("ctrl+space")
  expect told(tab) == [] and tab.texts(css(".ghost.coil")) == ["46"]
  tab.press("ctrl+space")
  expect told(tab) == ["Amber planted at 46. Blue scored 4."]
}

test "on the toolbar or the harp, a key leaves the previewed move unplayed" {
  tab = open_duel("A friend")
  tab.focus(each("Sound", css("li:first-child > .string")))
  tab.hover(socket(1))
  tab.press(each("enter", "space"))
  expect told(tab) == [] and tab.texts(css(".ghost.coil")) == ["1"]
}

// Clicks without moving the mouse first.
fn click_in_place(tab: BrowserTab) {
  tab.pointer_down()
  tab.pointer_up()
}

test "after a scroll, the socket that's now under the mouse is previewed, and one click plays it" {
  tab = open_tab("/")
  tab.resize(1366, 650)
  start_match(tab, "Surge")
  tab.hover(socket(33))
  expect prompt(tab) == "Plant at 33: Surge scores 4, and your arcs are worth 4."
  tab.scroll_by(socket(33), 0.0, 100.0)
  wait(1s)
  expect prompt(tab) == "Plant at 54: Surge scores 4, and your arcs are worth 5. Risky!"
  click_in_place(tab)
  expect told(tab) == ["You planted at 54. Surge scored 4."]
}

test "after Hint, a click where the mouse was left only previews, and a second click plays" {
  tab = open_duel("A friend")
  for number in [1, 91, 6, 86, 41, 51] { tab.click(socket(number)) }
  tab.hover(socket(33))
  tab.press("h")
  expect prompt(tab).starts_with("Move 55 to 49")
  click_in_place(tab)
  expect saved_duel(tab).turns.size == 6 and prompt(tab).starts_with("Move 55 to 33")
  click_in_place(tab)
  expect saved_duel(tab).turns[6].move == :shift(55, 33)
}

fn marked(tab: BrowserTab, selector: Str) -> Socket? {
  Socket.of(try (try tab.texts(css(selector)).first()).to_int())
}

fn focused(tab: BrowserTab) -> Socket {
  id = tab.attribute(css(".arena :focus"), "id") else ""
  socket_id.parse(id) else panic("the focus isn't on the stage")
}

fn move_of(from: Socket?, to: Socket) -> Move {
  if from is some(source) { :shift(source, to) } else { :plant(to) }
}

// The move that the stage shows, of which the prompt has to tell what it does to the present web.
// It only warns of a risk once the aim has settled.
fn previewed(tab: BrowserTab, rival: Rival, is_settled: Bool = false) -> Move? {
  move = move_of(marked(tab, ".lifted"), try marked(tab, ".ghost.coil"))
  now = saved_duel(tab)
  after = now.board().after(now.to_move(), move) else panic("the preview isn't allowed")
  warning = if is_settled and Risk.of(now, move) is not none { " Risky!" } else { "" }
  expect prompt(tab) == wording.forecast(move, after, now.to_move(), rival) + warning
  move
}

fn if_allowed(now: Duel, move: Move) -> Move? {
  if now.board().after(now.to_move(), move) is none { none } else { move }
}

fn pick<T: Copy>(choices: [T], edit dice: random.Rng) -> T { choices[dice.below(choices.size)] }

const arrows: List<Text> = ["left", "right", "up", "down"]
const play_keys: List<Text> = ["enter", "space", "shift+enter"]

fn aim_somehow(tab: BrowserTab, now: Duel, edit dice: random.Rng) {
  coil = pick(now.board().coils, edit dice)
  match dice.below(8) {
    0 | 1 => tab.hover(socket(pick(stage.sockets, edit dice)))
    2 => tab.hover(css("h1"))
    3 => tab.press(pick(arrows, edit dice))
    4 => tab.press("h")
    5 => tab.click(socket(coil.socket))
    6 => tab.focus(socket(coil.socket))
    else => tab.press("escape")
  }
}

test "however a player aims, a key plays the previewed move and no other, through a whole duel" {
  set_time_limit(120s)
  var dice = random.new(each(0..4))
  tab = open_duel("A friend")
  tab.focus(socket(46))
  var expected = saved_duel(tab)
  while not expected.is_over() {
    for _ in 0..dice.below(4) { aim_somehow(tab, expected, edit dice) }
    expect saved_duel(tab) == expected

    (shown, held, at) = (previewed(tab, :friend), marked(tab, ".lifted"), focused(tab))
    tab.press(pick(play_keys, edit dice))
    if shown is some(move) {
      expect expected.play(move)
    } else if expected.board().owner_at(at) == expected.to_move() {
      expect marked(tab, ".lifted") == if held == at { none } else { some(at) }
    } else {
      expect previewed(tab, :friend) == if_allowed(expected, move_of(held, at))
    }

    expect saved_duel(tab) == expected
  }
}

const forecast_at_1 = "Plant at 1: Surge scores 4, and your arcs are worth 2."
const settled_at_1: Text = "{forecast_at_1} Risky!"

// Plants at 59 with the mouse, and leaves Surge thinking.
fn open_while_thinking() -> BrowserTab {
  tab = open_duel("Surge")
  tab.click(socket(59))
  tab
}

fn arrow_from_59_to_1(tab: BrowserTab) {
  for key in ["up", "left"] {
    for _ in 0..6 { tab.press(key) }
  }
}

test "the socket that's aimed at while the page thinks is previewed once it has replied" {
  tab = open_while_thinking()
  if each(true, false) { tab.hover(socket(1)) } else { arrow_from_59_to_1(tab) }
  expect prompt(tab) == "Surge is thinking…"
  wait_for_reply()
  expect saved_duel(tab).turns[1].move.target() is 3 | 9
  expect prompt(tab) == settled_at_1
}

test "a click that's begun while the page thinks plays nothing when it's let go after the reply" {
  tab = open_while_thinking()
  tab.hover(socket(1))
  tab.pointer_down()
  wait_for_reply()
  tab.pointer_up()
  expect saved_duel(tab).turns.size == 2 and prompt(tab) == settled_at_1
}

test "taps while the page thinks neither play nor preview, so the next tap only previews" {
  tab = open_blank_tab()
  tab.add_touch_screen()
  tab.visit("/")
  start_duel(tab, "Surge")
  for number in [59, 59, 1, 1] { tab.tap(socket(number)) }
  wait_for_reply()
  expect saved_duel(tab).turns.size == 2 and tab.count(css(".ghost.coil")) == 0
  tab.tap(socket(1))
  expect saved_duel(tab).turns.size == 2 and prompt(tab) == "{forecast_at_1} Tap again to play it."
  tab.tap(socket(1))
  expect told(tab)[1] == "You planted at 1. Surge scored 4."
}

test "a drag that's begun while the page thinks moves no coil, and aims where the mouse ends up" {
  is_dragged_early = each(true, false)
  tab = open_while_thinking()
  tab.hover(socket(30))
  tab.pointer_down()
  if not is_dragged_early { wait_for_reply() }
  tab.hover(socket(1))
  if is_dragged_early { wait_for_reply() }
  tab.pointer_up()
  expect saved_duel(tab).turns.size == 2
  expect prompt(tab) == if is_dragged_early { settled_at_1 } else { forecast_at_1 }
}

test "the first tap after the reply only previews, even where the mouse or the keys had aimed" {
  tab = open_while_thinking()
  if each(true, false) { tab.hover(socket(1)) } else { arrow_from_59_to_1(tab) }
  wait_for_reply()
  tab.tap(socket(1))
  expect saved_duel(tab).turns.size == 2 and prompt(tab) == "{forecast_at_1} Tap again to play it."
}

test "a mouse that rests in a corner beside the stage has left it" {
  tab = open_while_thinking()
  tab.hover(socket(1))
  tab.point_at(role(:group, "The stage"), 20.0, 20.0)
  wait_for_reply()
  expect previewed(tab, :surge) is none
}

test "the keys' aim goes when the focus leaves the stage, but the mouse's stays" {
  is_by_mouse = each(true, false)
  tab = open_while_thinking()
  if is_by_mouse { tab.click(socket(1)) } else { arrow_from_59_to_1(tab) }
  tab.press("tab")
  wait_for_reply()
  expect previewed(tab, :surge, is_settled: true)
    == if is_by_mouse { some(Move.plant(1)) } else { none }
}

test "Undo drops the aim, before the reply or after it" {
  tab = open_while_thinking()
  tab.hover(socket(1))
  if each(true, false) { wait_for_reply() }
  tab.press("u")
  expect told(tab) == [] and previewed(tab, :surge) is none
}

// Takes drawn steps, and returns where the mouse or the arrow keys were last left aiming.
fn fidget(tab: BrowserTab, edit dice: random.Rng) -> Socket? {
  // A coil's socket isn't allowed, unless the reply leaves it empty.
  taken = saved_duel(tab).board().coils.map(coil => coil.socket)
  var aimed: Socket? = none, is_by_mouse = false
  for _ in 0..=dice.below(4) {
    number = if dice.below(4) == 0 {
      pick(taken, edit dice)
    } else {
      pick(stage.sockets, edit dice)
    }

    match dice.below(6) {
      0 | 1 => {
        if dice.below(2) == 0 { tab.hover(socket(number)) } else { tab.click(socket(number)) }
        aimed = number
        is_by_mouse = true
      }
      2 => {
        tab.hover(css("h1"))
        if is_by_mouse { aimed = none }
      }
      3 | 4 => {
        tab.press(pick(arrows, edit dice))
        aimed = focused(tab)
        is_by_mouse = false
      }
      else => tab.press(pick(play_keys, edit dice))
    }
  }

  aimed
}

test "whatever is done while the page thinks, the last aim is previewed and nothing is played" {
  set_time_limit(120s)
  var dice = random.new(each(0..6))
  tab = open_duel("Flicker")
  for round in 1..=5 {
    for key in ["h", "enter"] { tab.press(key) }
    aimed = fidget(tab, edit dice)
    held = pick(["enter", "space"], edit dice)
    tab.key_down(held)
    expect prompt(tab) == "Flicker is thinking…"
    wait_for_reply()
    tab.key_repeat(held)
    tab.key_up(held)

    now = saved_duel(tab)
    expect now.turns.size == 2 * round
    expect previewed(tab, :flicker, is_settled: true)
      == if aimed is some(to) { if_allowed(now, :plant(to)) } else { none }
  }
}
