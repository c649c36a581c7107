// Checks that a ring's two ends can be taped together.
import vectors { Vec2 }
import ./outline { Outline }
import ./profile { Point }
import ./sheet { Sheet }
import ./size { Length, Percent }

// In tenths of a millimeter.
const least_mismatch = 10

// How far apart a ring's ends are once it's folded, in tenths of a millimeter, if that's too far.
pub fn find_mismatch(sheet: Sheet, outline: Outline, percent: Percent) -> Int? {
  spec drawn = sheet.profile.points
  spec has_seam = outline != :leaf and drawn[0] == drawn[drawn.size - 1]
  claim (result is not none) == (has_seam and tenths_between_ends(sheet, percent) >= 10)
  claim if result is some(tenths) { tenths == tenths_between_ends(sheet, percent) }

  points = sheet.profile.points
  if outline == :leaf or points.first() != points.last() { return none }
  tenths = tenths_between_ends(sheet, percent)
  if tenths < least_mismatch { none } else { tenths }
}

// Each end of a line stands half the depth from where the ring closes, square to its span, and the
// line changes sides at each bend. So all the lines' ends are equally far apart. This doesn't ask
// the Form, whose rounded turns add up round a ring, and could tip the figure.
fn tenths_between_ends(sheet: Sheet, percent: Percent) -> Int {
  (points, bends) = (sheet.profile.points, sheet.spans.size - 1)
  (first, last) = (heading(points[0], points[1]), heading(points[bends], points[bends + 1]))
  apart = if bends % 2 == 0 { first - last } else { first + last }
  Length(apart.length() * sheet.depth_mm() / 2.0).tenths_at(percent)
}

fn heading(from: Point, to: Point) -> Vec2<F64> {
  (to.vector() - from.vector()).normalize_or_zero()
}
