// The bent line that the folder draws: a side view of the form, in whole millimeters, with y going
// up.
import vectors { Vec2, vec2 }

pub const board_width = 240
pub const board_height = 180
pub const max_points = 20
pub const min_span_mm = 10

pub data Point { x: Int, y: Int }

pub fn Point.vector(self) -> Vec2<F64> { vec2(F64(@x), F64(@y)) }

pub fn Point.is_on_board(self) -> Bool { 0 <= @x <= board_width and 0 <= @y <= board_height }

pub fn Point.distance_squared(self, other: Point) -> Int {
  (@x - other.x) * (@x - other.x) + (@y - other.y) * (@y - other.y)
}

// The sine and cosine of the turn at a point, each times the lengths of the two spans that meet
// there. A turn to the left has a positive sine.
pub data Turn { sine: Int, cosine: Int }

pub fn turn_at(before: Point, point: Point, after: Point) -> Turn {
  (in_x, in_y) = (point.x - before.x, point.y - before.y)
  (out_x, out_y) = (after.x - point.x, after.y - point.y)
  Turn { sine: in_x * out_y - in_y * out_x, cosine: in_x * out_x + in_y * out_y }
}

// A bend has to be about two degrees from going straight on, where its zigzag would be endless, and
// as far from doubling back, where it would turn neither way.
pub fn Turn.is_bend(self) -> Bool { @sine != 0 and @sine.abs() * 30 >= @cosine.abs() }

pub fn is_foldable(points: [Point]) -> Bool {
  if not (2 <= points.size <= max_points and points.all(point => point.is_on_board())) {
    return false
  }

  for i in 1..points.size {
    if points[i].distance_squared(points[i - 1]) < min_span_mm * min_span_mm { return false }
    if i >= 2 and not turn_at(points[i - 2], points[i - 1], points[i]).is_bend() { return false }
  }

  true
}

pub type Profile { pub readonly points: List<Point> } where is_foldable(points)
  // The measures of a profile rely on these limits.
  claim 2 <= @points.size <= 20
  claim every point in @points { 0 <= point.x <= 240 and 0 <= point.y <= 180 }
  claim every i in 1..@points.size { @points[i - 1].distance_squared(@points[i]) >= 100 }
  claim every i in 2..@points.size {
    turn_at(@points[i - 2], @points[i - 1], @points[i]).is_bend()
  }

pub fn Profile.through(take points: List<Point>) -> Profile? {
  claim (result is none) == not is_foldable(points)
  claim if result is some(profile) { profile.points == points }

  if not is_foldable(points) { return none }
  Profile { points }
}

pub fn Profile.is_bend(self, index: Int) -> Bool { 0 < index < @points.size - 1 }

// How far the line turns at a bend, which is positive to the left.
pub fn Profile.degrees_at(self, index: Int) -> F64 {
  turn = turn_at(@points[index - 1], @points[index], @points[index + 1])
  F64(turn.sine).atan2(F64(turn.cosine)).to_degrees()
}

pub fn Profile.with_moved(self, index: Int, to: Point) -> Profile? {
  require 0 <= index < @points.size
  claim if result is some(moved) {
    moved.points == @points[..index] + [to] + @points[index + 1..]
  }

  var points = @points
  points[index] = to
  Profile.through(points)
}

pub fn Profile.with_inserted(self, index: Int, point: Point) -> Profile? {
  require 0 <= index <= @points.size
  claim if result is some(longer) {
    longer.points == @points[..index] + [point] + @points[index..]
  }

  var points = @points
  points.insert(index, point)
  Profile.through(points)
}

pub fn Profile.without(self, index: Int) -> Profile? {
  require 0 <= index < @points.size
  claim if result is some(shorter) { shorter.points == @points[..index] + @points[index + 1..] }

  var points = @points
  _ = points.remove(index)
  Profile.through(points)
}
