// Where the tags go that say what each arc would score. None may cover a coil's number.
import ./board { Board }
import ./picture { Point }
import ./stage { Socket }
import ./ties { ties_in }
import ./web { Arc }

pub const height = 24.0

// A tag that's this far above a row is clear of its numbers, even a lifted one, and of the next
// row's.
const headroom = 40.0

// How far a tag stands from a slanting arc, so as not to hide it.
const elbow_room = 30.0

// How far a lifted coil rises, and how wide its number can be, as scenery.css draws them.
const lift = 10.0
const number_width = 36.0

pub data Tag { arc: Arc, point: Point }

// Neighboring arcs that are one step long leave room for only a narrow tag.
pub fn Tag.width(self) -> F64 {
  if @arc.squared_length() > 1 { 44.0 } else { 37.0 }
}

fn Tag.touches(self, point: Point, other_width: F64) -> Bool {
  (@point.x - point.x).abs() < (@width() + other_width) / 2.0 + 1.0
    and (@point.y - point.y).abs() < height + 4.0
}

// Gives tags to those of `arcs` that have an owner. If it can, each keeps off the other tags, and
// off the board's other arcs and ties, which it would hide and seem to belong to.
pub fn place(arcs: [Arc], board: Board, standing: [Tag] = [], lifted: Socket? = none) -> List<Tag> {
  lines = board.arcs + ties_in(board).map(tie => tie.loser)
  var tags: List<Tag> = standing
  for arc in arcs.filter(arc => arc.owner() is not none) {
    best = places(arc, lifted).min_by(
      tag => (
        tags.count(other => tag.touches(other.point, other.width())),
        lines.count(line => line.rank() != arc.rank() and tag.touches(picture.midpoint(line), 0.0)),
      )
    )
    tags.push(best else panic("every arc has a place for its tag"))
  }

  tags[standing.size..]
}

// The best is first.
fn places(arc: Arc, lifted: Socket?) -> List<Tag> {
  points = if arc.squared_length() > 1 { [on_long_arc(arc, lifted)] } else { by_short_arc(arc) }
  points.map(point => Tag { arc, point })
}

// No coil of the web is near the middle of an arc, but a previewed arc can cross the lifted coil.
fn on_long_arc(arc: Arc, lifted: Socket?) -> Point {
  middle = picture.midpoint(arc)
  coil = picture.center(lifted else return middle)
  is_covered = Tag { arc, point: middle }.touches(Point { ..coil, y: coil.y - lift }, number_width)
  if is_covered { Point { ..middle, y: coil.y - headroom } } else { middle }
}

// These are all between two rows. A tag would hide an arc that's one step long, so it's put beside
// it where there's room.
fn by_short_arc(arc: Arc) -> List<Point> {
  (upper, lower) = (picture.center(arc.low()), picture.center(arc.high()))
  (x, y) = (picture.midpoint(arc).x, lower.y - headroom)
  if upper.y == lower.y {
    return [Point { x, y }, Point { x, y: y + picture.row_height }]
  }

  aside = if upper.x < lower.x { elbow_room } else { -elbow_room }
  [Point { x: x + aside, y }, Point { x: x - aside, y }, Point { x, y }]
}
