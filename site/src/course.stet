// Where a road lies on its map. A road has no coordinates of its own, so a bend is drawn as tight
// as its safe speed suggests.
import random
import ../../share/car { step_length }
import ../../share/road { Piece }

pub const map_width = 800.0
pub const map_height = 380.0
const margin = 56.0
const degree = 3.141592653589793 / 180.0

// `heading` is in degrees, clockwise from the right-hand edge of the map.
pub data Point { x: F64, y: F64, heading: F64 = 0.0 }

// Returns the point that's `distance` pixels to the driver's right.
pub fn Point.aside(self, distance: F64) -> Point { @toward(@heading + 90.0, distance) }

fn Point.toward(self, heading: F64, distance: F64) -> Point {
  angle = heading * degree
  Point { x: @x + distance * angle.cos(), y: @y + distance * angle.sin(), heading: @heading }
}

// `points` has the start, and the end of each step.
pub type Course { points: List<Point> }

pub fn Course.new(pieces: [Piece]) -> Course {
  angles = List.filled_by(12, i => F64(i - 6) * 15.0)
  layouts = angles.map(angle => walk(pieces, angle))
  Course { points: fit(layouts.max_by(points => zoom(points)) else never) }
}

// Returns the place that's this many meters along the road.
pub fn Course.at(self, distance: F64) -> Point {
  last = @points.size - 1
  steps = distance / F64(step_length)
  index = steps.floor().to_int_clamped(0, last)
  (from, to, share) = (@points[index], @points[min(index + 1, last)], steps - F64(index))
  Point {
    x: from.x + (to.x - from.x) * share,
    y: from.y + (to.y - from.y) * share,
    heading: from.heading + (to.heading - from.heading) * share,
  }
}

// Returns the `points` of a polyline between two distances.
pub fn Course.line(self, from: Int, to: Int) -> Text {
  on_line = @points[from / step_length..to / step_length + 1]
  on_line.map(point => "{point.x.to_fixed(1)},{point.y.to_fixed(1)}").join(" ")
}

// Returns places for trees, clear of the road and its signs.
pub fn Course.trees(self) -> List<Point> {
  var rng = random.new(7)
  spots = List.filled_by(90, _ => Point {
    x: rng.float() * map_width,
    y: rng.float() * (map_height - 10.0),
  })

  spots.filter(spot => @points.all(it => (it.x - spot.x).abs() + (it.y - spot.y).abs() > 75.0))
}

// How many degrees a piece turns to the right.
fn turn(piece: Piece) -> F64 {
  degrees = min(6_000.0 / F64(piece.safe_speed), 165.0)
  match piece.kind {
    :left => -degrees
    :right => degrees
    :straight | :crest => 0.0
  }
}

// Follows the road in meters, setting off toward `heading`.
fn walk(pieces: [Piece], heading: F64) -> List<Point> {
  var here = Point { x: 0.0, y: 0.0, heading }
  var points: List<Point> = [here]
  for piece in pieces {
    steps = piece.length / step_length
    turn_per_step = turn(piece) / F64(steps)
    for _ in 0..steps {
      here = here.toward(here.heading + turn_per_step / 2.0, F64(step_length))
      here.heading += turn_per_step
      points.push(here)
    }
  }

  points
}

// Returns the least and the greatest x, and the same for y.
fn bounds(points: [Point]) -> (F64, F64, F64, F64) {
  var left = 0.0, right = 0.0, top = 0.0, bottom = 0.0
  for point in points {
    (left, right) = (min(left, point.x), max(right, point.x))
    (top, bottom) = (min(top, point.y), max(bottom, point.y))
  }

  (left, right, top, bottom)
}

// How many pixels a meter can take. A very short road isn't blown up to fill the map.
fn zoom(points: [Point]) -> F64 {
  (left, right, top, bottom) = bounds(points)
  across = (map_width - 2.0 * margin) / max(right - left, 1.0)
  down = (map_height - 2.0 * margin) / max(bottom - top, 1.0)
  min(min(across, down), 1.2)
}

fn fit(points: [Point]) -> List<Point> {
  ((left, right, top, bottom), scale) = (bounds(points), zoom(points))
  points.map(point => Point {
    x: map_width / 2.0 + (point.x - (left + right) / 2.0) * scale,
    y: map_height / 2.0 + (point.y - (top + bottom) / 2.0) * scale,
    heading: point.heading,
  })
}
