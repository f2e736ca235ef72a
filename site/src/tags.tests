import test_tabs { BrowserTab, css, wait }
import ./helpers { board_with, huddle, plantings }
import ./page_helpers { open_saved, socket }
import ./saved { Saved }
import ./stage
import ./web { Coil }

// The room that a number takes on a phone, in a wide font, whether or not its coil is lifted.
fn covers(tag: Tag, socket: Socket) -> Bool {
  center = picture.center(socket)
  (across, down) = (tag.point.x - center.x, tag.point.y - center.y)
  across.abs() < tag.width() / 2.0 + 1.0 + 17.5 and -13.0 - 25.0 < down < 13.0 + 15.0
}

fn arc_between(a: Socket, b: Socket) -> Arc {
  Arc { from: Coil { socket: a, owner: :amber }, to: Coil { socket: b, owner: :amber } }
}

test "no place for a tag between neighbors covers the number of any socket" {
  for a in stage.sockets {
    for b in stage.sockets.filter(other => stage.squared_distance(a, other) == 1) {
      arc = arc_between(a, b)
      for tag in places(arc, none) {
        expect not stage.sockets.any(socket => covers(tag, socket))
        expect tag.point.distance_to(picture.midpoint(arc)) < 41.0
      }
    }
  }
}

// No coil of the web can be closer to both ends of an arc than they are to each other, but one that
// has been lifted out of it can be anywhere.
test "a longer arc's tag covers no coil that could be beside it, wherever one is lifted" {
  set_time_limit(120s)
  for a in stage.sockets {
    for b in stage.sockets.filter(other => other > a and stage.squared_distance(a, other) > 1) {
      arc = arc_between(a, b)
      length = arc.squared_length()
      near = stage.sockets.filter(
        socket => picture.center(socket).distance_to(picture.midpoint(arc)) < 2.0 * picture.step
      )
      outside = near.filter(
        socket => max(stage.squared_distance(socket, a), stage.squared_distance(socket, b))
          >= length
      )
      for lifted in near {
        tag = places(arc, lifted)[0]
        expect not covers(tag, lifted) and not outside.any(socket => covers(tag, socket))
      }
    }
  }
}

test "a tag stands beside a lone short arc, but on its own arc rather than on another, or a tie" {
  lone = board_with([45, 56], [1])
  expect place(lone.arcs, lone).map(tag => tag.point.x) == [-30.0]

  // Here 45–55 is on one side of 45–56, and the tie 46–56 is on the other.
  packed = board_with([45, 56], [46, 55])
  expect place(packed.arcs, packed).map(tag => tag.point.x) == [-60.0]
}

fn expect_numbers_clear(tab: BrowserTab) {
  wait(1s)
  tags = tab.bounding_boxes(css(".tag:not(.doomed) rect"))
  expect not tags.is_empty()
  for number in tab.bounding_boxes(css(".coil text")) {
    expect not tags.any(tag => tag.overlaps(number))
  }

  for i, tag in tags { expect not tags[..i].any(other => other.overlaps(tag)) }
}

test "in a huddle, no tag covers a coil's number or another tag, and none moves for a preview"
    with test_tabs {
  window = each((390, 800), (320, 640), (667, 375), (1280, 800))
  tab = open_saved(Saved { rival: :friend, moves: huddle() })
  tab.resize(window.0, window.1)
  expect_numbers_clear(tab)
  standing = tab.bounding_boxes(css(".tag rect"))
  tab.click(socket(35))
  expect_numbers_clear(tab)
  tab.hover(socket(44))
  expect tab.texts(css(".ghost.coil")) == ["44"] and tab.texts(css(".tag.planned")).size == 4
  expect_numbers_clear(tab)
  expect tab.bounding_boxes(css(".tag:not(.planned) rect")) == standing
}

test "the tag of a new arc that passes over the lifted coil leaves its number clear"
    with test_tabs {
  tab = open_saved(Saved { rival: :friend, moves: plantings([44, 91, 45, 90, 46, 89]) })
  tab.resize(390, 800)
  tab.click(socket(55))
  tab.click(socket(1))
  tab.click(socket(88))
  tab.click(socket(45))
  tab.hover(socket(6))
  expect tab.count(css(".planned[data-arc='44-46']")) == 1
  expect_numbers_clear(tab)
}
