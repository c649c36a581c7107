// Looks for a place where the folded paper would have to pass through itself.
//
// Every slice along the pleats lies somewhere between the side views of the first two lines. So
// this tries a few of those slices, which finds all but the slightest grazes.
import ./form { Form }
import ./polygon { Corner }

const slices = 16

// Paper that only meets, as the ends of a ring do, isn't a clash.
const touch_mm = 0.2

pub fn first_clash(form: Form) -> Corner? {
  (one, other) = (form.side_view(0), form.side_view(1))

  // Going out from the middle finds a crossing of the profile itself first, where she can see it.
  for step in List.filled_by(slices + 1, i => i).sorted_by(i => (i - slices / 2).abs()) {
    slice = List.filled_by(one.size, i => one[i].mix(other[i], F64(step) / F64(slices)))
    for i in 2..slice.size - 1 {
      for j in 0..i - 1 {
        if crossing(slice[i], slice[i + 1], slice[j], slice[j + 1]) is some(place) { return place }
      }
    }
  }

  none
}

fn crossing(a: Corner, a_end: Corner, b: Corner, b_end: Corner) -> Corner? {
  (along_a, along_b) = (a_end - a, b_end - b)
  turn = along_a.cross(along_b)
  if turn.abs() < 1e-9 { return none }
  (share_of_a, share_of_b) = ((b - a).cross(along_b) / turn, (b - a).cross(along_a) / turn)
  if not (is_inside(share_of_a, along_a) and is_inside(share_of_b, along_b)) { return none }
  a + along_a * share_of_a
}

fn is_inside(share: F64, segment: Corner) -> Bool {
  min(share, 1.0 - share) * segment.length() > touch_mm
}
