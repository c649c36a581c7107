// How large the finished form is, over its outside and before any cutting.
import vectors { Vec2, vec2 }
import ./polygon
import ./sheet { Sheet }
import ./size { Length }

// Its width and height are as on the board, and its spread is across the pleats.
pub data Folded { width: Length, height: Length, spread: Length }

// This doesn't ask the Form, whose rounded turns add up along the profile, and could tip a figure.
pub fn Folded.new(sheet: Sheet) -> Folded {
  points = sheet.profile.points.map(point => point.vector())
  var corners = List<Vec2<F64>>()
  for i, point in points {
    reach = tip_at(points, i) * sheet.depth_mm() / 2.0
    corners.extend([point - reach, point + reach])
  }

  (low, high) = polygon.bounds(corners)
  Folded {
    width: Length(high.x - low.x),
    height: Length(high.y - low.y),
    spread: Length(F64(sheet.spread_mm)),
  }
}

// The way from a point to the corner of a line that stands 1 mm off the profile. Its neighbors'
// corners are as far the other way. At a bend it goes from the left of one span to the right of the
// next.
fn tip_at(points: [Vec2<F64>], index: Int) -> Vec2<F64> {
  if index == 0 { return left_of(points, 0) }
  before = left_of(points, index - 1)
  if index == points.size - 1 { return before }
  after = left_of(points, index)
  (before - after) / (1.0 - before.dot(after))
}

fn left_of(points: [Vec2<F64>], span: Int) -> Vec2<F64> {
  forward = (points[span + 1] - points[span]).normalize_or_zero()
  vec2(-forward.y, forward.x)
}
