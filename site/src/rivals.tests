// The rival who's chosen is the one who plays. After Amber plants at 11, each replies in its own
// way.
import test_tabs { BrowserTab, css }
import ./helpers { close_duel, moves_in }
import ./page_helpers {
  Silent, open_duel, open_saved, open_stored, saved_duel, shift, socket, totals, wait_for_reply,
}
import ./saved { Saved }
import ./speaker { Speaker }

with test_tabs, Speaker = Silent {}

// Blue's move as it's told, and how much more Blue's arcs are then worth than Amber's.
data Reply { told: Text, lead: Int }

// Takes the reply back each time, so that the page draws a new seed.
fn replies(tab: BrowserTab, count: Int) -> List<Reply> {
  var seen = List<Reply>()
  for _ in 0..count {
    tab.click(socket(11))
    wait_for_reply()
    worth = tab.texts(css(".worth b")).filter_map(text => text.to_int())
    seen.push(Reply { told: tab.texts(css(".turn"))[1], lead: worth[1] - worth[0] })
    tab.click("Undo")
  }

  seen
}

// Several replies leave Blue this far ahead, and none leaves it further.
const best_lead = 7

// Of those, this is the one that Amber can do least about.
const safest_reply = "planted at 44, breaking 14–55. You scored 0."

test "Flicker sometimes misses the best reply" {
  leads = replies(open_duel("Flicker"), 8).map(reply => reply.lead)
  expect leads.any(lead => lead < best_lead) and leads.all(lead => 0 < lead <= best_lead)
}

test "Surge always gains the most, and doesn't look further" {
  seen = replies(open_duel("Surge"), 8)
  expect seen.all(reply => reply.lead == best_lead)
  expect seen.any(reply => reply.told != "Surge {safest_reply}")
  expect seen.any(reply => reply != seen[0])
}

test "Tempest always finds the safest reply" {
  set_time_limit(120s)
  for reply in replies(open_duel("Tempest"), 4) {
    expect reply == Reply { told: "Tempest {safest_reply}", lead: best_lead }
  }
}

test "a rival who's restored from a save keeps their skill" {
  set_time_limit(120s)
  tab = open_stored(`{"rival":"tempest"}`, is_muted: false)
  expect replies(tab, 3).all(reply => reply.told == "Tempest {safest_reply}")
}

test "Tempest's last move of a match keeps a sure draw" {
  set_time_limit(120s)
  tab = open_saved(Saved {
    rival: :tempest,
    opening: 3,
    match_id: "a match",
    moves: moves_in("62>58 84>46 91 26 18 30>88 83 81 67 16 8>9 57 58>21 16>13 21>14 88>2"),
    second_moves: close_duel(),
  })

  expect totals(tab) == ["89", "90"]
  wait_for_reply()
  expect saved_duel(tab).turns[14].move is :shift(84 | 37, 74)
  shift(tab, 12, 76)
  expect totals(tab) == ["97", "97"] and tab.has_text(css(".verdict"), "The match is drawn")
}

test "a hint gains the most too" {
  tab = open_duel("A friend")
  tab.click(socket(11))
  tab.click("Hint")
  expect tab.has_text(css(".prompt"), "Amber scores 0, and Blue’s arcs are worth {best_lead}.")
}

test "beating a rival offers the next one up, until there's none" {
  expect Rival.all.map(stronger_than) == [some(:surge), some(:tempest), none, none]
}
