// Checks that a ring's two ends can be taped together.
import ./form { Form }
import ./outline { Outline }

// In tenths of a millimeter.
const least_mismatch = 10

// How far apart a ring's ends are in its finished form, in tenths of a millimeter, if that's too
// far.
pub fn find_mismatch(form: Form, outline: Outline) -> Int? {
  spec drawn = form.sheet.profile.points
  spec has_seam = outline != :leaf and drawn[0] == drawn[drawn.size - 1]
  claim (result is not none) == (has_seam and tenths_between_ends(form) >= 10)
  claim if result is some(tenths) { tenths == tenths_between_ends(form) }

  points = form.sheet.profile.points
  if outline == :leaf or points.first() != points.last() { return none }
  tenths = tenths_between_ends(form)
  if tenths < least_mismatch { none } else { tenths }
}

// Each line stays in a plane of its own, and from the side it looks like one of the first two.
fn tenths_between_ends(form: Form) -> Int {
  (one, other) = (form.side_view(0), form.side_view(1))
  last = one.size - 1
  mm = max((one[last] - one[0]).length(), (other[last] - other[0]).length())
  (mm * 10.0).round().to_int() else panic("a form's measures are finite")
}
