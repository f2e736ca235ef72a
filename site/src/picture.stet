// Where things are in the picture of the stage, whose origin is the middle socket.
import math { tau }
import random
import ./stage { Socket }
import ./web { Arc }

// style.css has these four too, and layout.tests checks that the two agree.
pub const step = 80.0
pub const row_height: F64 = step * 0.8660254
pub const width = 920.0
pub const height = 820.0

pub data Point { x: F64, y: F64 }

pub fn Point.text(self) -> Text { "{@x.to_fixed(1)} {@y.to_fixed(1)}" }

pub fn Point.distance_to(self, other: Point) -> F64 { (@x - other.x).hypot(@y - other.y) }

pub fn center(socket: Socket) -> Point {
  spot = stage.spot(socket)
  Point { x: F64(spot.column) * step / 2.0, y: F64(spot.row) * row_height }
}

// The nearest socket, or none for a point that's off the stage.
pub fn socket_at(point: Point) -> Socket? {
  nearest = try stage.sockets.min_by(socket => center(socket).distance_to(point))
  if center(nearest).distance_to(point) < 0.7 * step { nearest } else { none }
}

pub fn midpoint(arc: Arc) -> Point { along(arc, 0.5, 0.0) }

pub fn length(arc: Arc) -> F64 { center(arc.low()).distance_to(center(arc.high())) }

pub fn degrees(arc: Arc) -> F64 {
  (start, end) = (center(arc.low()), center(arc.high()))
  (end.y - start.y).atan2(end.x - start.x).to_degrees()
}

// The point that's this fraction of the way along the arc, and `aside` units off its line.
fn along(arc: Arc, fraction: F64, aside: F64) -> Point {
  (start, end) = (center(arc.low()), center(arc.high()))
  (dx, dy, sideways) = (end.x - start.x, end.y - start.y, aside / length(arc))
  Point { x: start.x + dx * fraction - dy * sideways, y: start.y + dy * fraction + dx * sideways }
}

// It stops short of each coil, so as not to cover its number.
pub fn straight_path(arc: Arc) -> Text {
  gap = 26.0 / length(arc)
  "M {along(arc, gap, 0.0).text()} L {along(arc, 1.0 - gap, 0.0).text()}"
}

// The paths of a jagged arc, and of the small sparks that branch from it.
pub data Lightning { trunk: Text, forks: Text }

// Each frame of an arc has its own shape, which is the same on every call.
pub fn lightning(arc: Arc, frame: Int) -> Lightning {
  var dice = random.stream(arc.rank(), frame)
  var offsets: List<F64> = [0.0, 0.0]
  var reach = min(length(arc) * 0.07, 17.0)
  while length(arc) / F64(offsets.size) > 11.0 {
    offsets = roughened(offsets, reach, edit dice)
    reach *= 0.74
  }

  points = List.filled_by(offsets.size, i => along(arc, F64(i) / F64(offsets.size - 1), offsets[i]))
  forks = dice.sample(points, points.size / 8).map(root => path_through(fork(root, edit dice)))
  Lightning { trunk: path_through(points), forks: forks.join(" ") }
}

fn path_through(points: [Point]) -> Text { "M {points.map(point => point.text()).join(" L ")}" }

fn fork(root: Point, edit dice: random.Rng) -> List<Point> {
  var points: List<Point> = [root], tip = root
  heading = tau * dice.float()
  for _ in 0..4 {
    angle = heading + 1.8 * (dice.float() - 0.5)
    tip = Point { x: tip.x + 8.0 * angle.cos(), y: tip.y + 8.0 * angle.sin() }
    points.push(tip)
  }

  points
}

// Puts a kink halfway between each offset and the next.
fn roughened(offsets: [F64], reach: F64, edit dice: random.Rng) -> List<F64> {
  var finer: List<F64> = [offsets[0]]
  for i in 1..offsets.size {
    finer.push((offsets[i - 1] + offsets[i]) / 2.0 + reach * (2.0 * dice.float() - 1.0))
    finer.push(offsets[i])
  }

  finer
}
