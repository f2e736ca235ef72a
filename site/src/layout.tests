// Where things are in windows of each size, and that they stay there.
import random
import test_tabs { BoundingBox, BrowserTab, css, open_tab, wait }
import ./board { Move }
import ./duel { Duel }
import ./helpers { between_duels, huddle, plantings, second_duel }
import ./openings
import ./page_helpers { draw_move, open_phone, open_saved, scores, socket, start_duel }
import ./picture
import ./rivals { Rival }
import ./saved { Saved }

with test_tabs

test "the page fits a small phone, even with every coil on the stage" {
  tab = open_tab("/")
  tab.resize(320, 640)
  start_duel(tab, "A friend")
  for number in [1, 91, 6, 86, 41, 51, 46, 3] { tab.click(socket(number)) }
  wait(1s)
  expect tab.count(css(".string")) == 13 and not tab.overflows_horizontally(css("html"))
}

test "a socket's button lies over its coil" {
  tab = open_tab("/")
  wait(1s)
  (button, globe) = (tab.bounding_box(socket(14)), tab.bounding_boxes(css(".amber .crown"))[0])
  expect (button.x + button.width / 2.0 - globe.x - globe.width / 2.0).abs() < 1.0
  expect (button.y + button.height / 2.0 - globe.y - globe.height / 2.0).abs() < 1.0
}

test "the style sheets go by the picture's own sizes" {
  tab = open_tab("/")
  tab.resize(1500, 800)
  (arena, button) = (tab.bounding_box(css(".arena")), tab.bounding_box(socket(46)))
  scale = arena.width / picture.width
  expect (button.width - scale * picture.step).abs() < 0.05
  expect (button.height - scale * picture.row_height).abs() < 0.05

  // The stage is as wide as it takes to fill the window's height, less 5.5rem.
  expect (arena.height - (800.0 - 88.0)).abs() < 0.05
}

test "the stage stays put when a preview with fewer ties comes, on a page that's scrolled down" {
  tab = open_saved(Saved { rival: :friend, moves: huddle() }, is_muted: false, window: (390, 800))
  tab.click(socket(56))
  tab.scroll_by(socket(56), 0.0, 2000.0)
  wait(1s)
  place = tab.bounding_box(css(".arena"))
  tab.hover(socket(91))
  expect tab.bounding_box(css(".arena")) == place
}

// A page that gets shorter is scrolled by the browser, if it was at its end.
test "as previews come and go, the stage keeps its place and the page never gets shorter" {
  set_time_limit(120s)
  window = each((320, 640), (390, 800), (1280, 650))
  tab = open_saved(Saved { rival: :friend, moves: huddle() }, is_muted: false, window: window)
  var page = tab.bounding_box(css(".page"))
  start = tab.bounding_box(css(".arena"))
  depth = start.y - page.y

  // A tap on one of Amber's coils lifts it, and ends the preview.
  for number in [56, 91, 48, 14, 67, 3, 35, 44, 35] {
    tab.tap(socket(number))
    (now, place) = (tab.bounding_box(css(".page")), tab.bounding_box(css(".arena")))
    expect now.height >= page.height
    expect place == BoundingBox { ..start, y: now.y + depth }
    page = now
  }
}

// The page hasn't been scrolled, and the stage, both scores, any totals and the prompt are in the
// window.
fn expect_in_view(tab: BrowserTab, width: Int, height: Int, is_match: Bool = false) {
  expect tab.bounding_box(css(".page")).y == 0.0
  parts = tab.bounding_boxes(css(".arena, .player, .prompt, .which, .total"))
  expect parts.size == if is_match { 7 } else { 4 }
  for box in parts + tab.bounding_boxes(css(".arena button")) {
    expect 0.0 <= box.x and box.x + box.width <= F64(width)
    expect 0.0 <= box.y and box.y + box.height <= F64(height)
  }

  for i, part in parts { expect parts[..i].all(other => not other.overlaps(part)) }
  expect not tab.overflows_horizontally(css("html, .player, .prompt, .match"))
}

test "a phone held sideways shows a first tap's preview whole" {
  (width, height) = each((800, 390), (667, 375))
  tab = open_phone(width, height)
  tab.tap(socket(59))
  expect tab.texts(css(".prompt"))
    == ["Plant at 59: Flicker scores 0, and your arcs are worth 4. Tap again to play it."]
  expect_in_view(tab, width, height)
}

test "phones of every size, held sideways, have room for the longest name, scores and prompt" {
  set_time_limit(120s)
  (width, height) = each((568, 320), (667, 375), (740, 300), (800, 390), (956, 440))
  opening: List<Move> = [:shift(14, 1), :shift(37, 91), :shift(30, 6), :shift(62, 86)]
  waiting: List<Move> = [:shift(55, 41), :shift(78, 51), :shift(41, 55), :shift(51, 78)]
  tab = open_phone(width, height, Saved { rival: :tempest, moves: opening + waiting + waiting })
  tab.tap(socket(55))
  expect_in_view(tab, width, height)
  (place, page) = (tab.bounding_box(css(".arena")), tab.bounding_box(css(".page")))
  tab.tap(socket(41))
  expect tab.has_text(css(".prompt"), "Move 55 to 41: Tempest scores")
  expect_in_view(tab, width, height)
  expect tab.bounding_box(css(".arena")) == place and tab.bounding_box(css(".page")) == page
}

test "phones have a match's totals in view too, with the stage, the scores and the prompt" {
  set_time_limit(120s)
  (width, height) = each((568, 320), (667, 375), (740, 300), (800, 390), (956, 440), (390, 800))
  saved = Saved { ..between_duels(:tempest), second_moves: [:plant(3)], exclusion: :practice }
  tab = open_phone(width, height, saved)
  tab.tap(socket(55))
  tab.tap(socket(41))
  expect tab.has_text(css(".prompt"), "Move 55 to 41: Tempest scores")
  expect_in_view(tab, width, height, is_match: true)
}

test "a warning fits in a long prompt on a phone, and moves nothing" {
  set_time_limit(120s)
  (width, height) = each((568, 320), (667, 375), (740, 300), (320, 640), (375, 800), (390, 800))
  moves = plantings([45, 90, 34, 44])
  tab = open_phone(width, height, Saved { rival: :tempest, moves, match_id: "a match" })
  tab.tap(socket(45))
  wait(1s)
  places = tab.bounding_boxes(css(".arena, .prompt"))
  tab.tap(socket(10))
  wait(1s)
  expect tab.texts(css(".prompt"))
    == ["Move 45 to 10: Tempest scores 10, and your arcs are worth 6. Risky! Tap again to play it."]
  expect tab.bounding_boxes(css(".arena, .prompt")) == places
  if width > height { expect_in_view(tab, width, height, is_match: true) }
}

test "an upright phone that's muted shows a first tap's warning, with the stage and the scores" {
  set_time_limit(120s)
  (width, height) = each((390, 664), (360, 640), (375, 553), (430, 550))
  saved = each(
    Saved { rival: :tempest, match_id: "a match" },
    Saved { rival: :tempest },
    Saved { rival: :friend, match_id: "a match" },
    Saved { rival: :friend },
  )

  tab = open_phone(width, height, saved)
  tab.tap("Sound")
  place = tab.bounding_box(css(".arena"))
  tab.tap(socket(6))
  wait(1s)
  expect tab.has_text(css(".prompt"), "arcs are worth 7. Risky! Tap again to play it.")
  expect_in_view(tab, width, height, is_match: saved.match_id is not none)
  expect tab.bounding_box(css(".arena")) == place
}

// A duel or a match that's partway through, with Amber to move.
fn draw_saved(edit dice: random.Rng) -> Saved {
  var duel = Duel(openings.board(0))
  for _ in 0..2 * dice.below(8) { expect duel.play(draw_move(duel, edit dice)) }
  Saved {
    rival: Rival.all[dice.below(Rival.all.size)],
    moves: duel.turns.map(turn => turn.move),
    match_id: if dice.below(4) == 0 { none } else { "a match" },
  }
}

test "any upright phone has the stage, the scores and the prompt in view, and the stage keeps still" {
  set_time_limit(120s)
  (lowest, highest) = each((550, 550), (551, 640), (641, 800), (801, 801), (802, 950))
  (narrowest, widest) = each((360, 360), (361, 429), (430, 430))
  var dice = random.stream(lowest, narrowest)
  width = narrowest + dice.below(widest - narrowest + 1)
  height = lowest + dice.below(highest - lowest + 1)
  saved = draw_saved(edit dice)
  tab = open_phone(width, height, saved)
  place = tab.bounding_box(css(".arena"))
  expect place.width >= 300.0

  move = draw_move(saved.contest().duel(), edit dice)
  taps = [move.source(), move.target()].filter_map(number => number.map(it => socket(it)))
  for target in taps + ["Hint"] {
    tab.tap(target)
    wait(100ms)
    expect_in_view(tab, width, height, is_match: saved.match_id is not none)
    expect tab.bounding_box(css(".arena")) == place
  }
}

test "phones show the button for the second duel, and why a match wasn't counted, without scrolling" {
  (width, height) = each((667, 375), (800, 390), (390, 800))
  between = between_duels(:tempest)
  ended = Saved { ..between, second_moves: second_duel(:lost), exclusion: :practice }
  (saved, last) = each((between, css(".verdict .primary")), (ended, css(".uncounted")))
  box = open_phone(width, height, saved).bounding_box(last)
  expect box.y + box.height <= F64(height)
}

test "the stage stays put as a hint marks a match as practice" {
  (width, height) = each((320, 640), (568, 320))
  saved = Saved { ..between_duels(:tempest), second_moves: [:plant(3)] }
  tab = open_phone(width, height, saved)
  places = tab.bounding_boxes(css(".arena, .prompt"))
  tab.tap("Hint")
  expect tab.is_visible("Practice") and tab.bounding_boxes(css(".arena, .prompt")) == places
  expect not tab.overflows_horizontally(css("html, .match"))
}

test "a desktop has the scores beside the stage, and an upright phone has them above it" {
  tab = open_tab("/")
  for (width, height) in [(1280, 800), (1280, 480), (390, 800), (390, 380)] {
    tab.resize(width, height)
    parts = tab.bounding_boxes(css(".page > header, .scores, .arena"))
    (header, cards, arena) = (parts[0], parts[1], parts[2])
    expect arena.y >= header.y + header.height
    expect (cards.x >= arena.x + arena.width) == (width == 1280)
    expect (arena.y >= cards.y + cards.height) == (width == 390)
  }
}

type Side = above | below | beside

// Where the first part lies from the second, in a window of this size.
fn side(tab: BrowserTab, width: Int, height: Int, first: Str, second: Str) -> Side {
  tab.resize(width, height)
  (part, other) = (tab.bounding_box(css(first)), tab.bounding_box(css(second)))
  if part.x >= other.x + other.width { return :beside }
  if part.y >= other.y + other.height { return :below }
  expect part.y + part.height <= other.y
  :above
}

test "the rounds are below the prompt in a window up to 430 wide and 800 high" {
  tab = open_saved(Saved { rival: :friend })
  expect side(tab, 430, 800, ".rounds", ".prompt") == :below
  expect side(tab, 430, 801, ".rounds", ".prompt") == :above
  expect side(tab, 431, 800, ".rounds", ".prompt") == :above
}

test "the scores are above the stage in a window up to 860 wide" {
  tab = open_saved(Saved { rival: :friend })
  expect side(tab, 860, 900, ".scores", ".arena") == :above
  expect side(tab, 861, 900, ".scores", ".arena") == :beside
}

test "the title is beside the stage in a window from 560 to 1000 wide, and up to 500 high" {
  tab = open_saved(Saved { rival: :friend })
  for width in [560, 1000] { expect side(tab, width, 500, "h1", ".arena") == :beside }
  for (width, height) in [(559, 500), (560, 501), (1001, 500), (1000, 501)] {
    expect side(tab, width, height, "h1", ".arena") == :above
  }
}
