import ./camera { Camera }
import ./form { Form }
import ./samples { profile_of }
import ./sheet { Sheet }

// A scroll, whose long outer spans pass close to its short inner ones.
fn scroll(is_standing: Bool) -> Model {
  profile = profile_of([(230, 10), (10, 10), (10, 90), (90, 90), (90, 30), (40, 30), (40, 60)])
  Model(Form(Sheet(profile, 2, 120, 90), 1.0), :rectangle, is_standing)
}

// Follows the line of sight through a spot, and says how near it meets the facet, if it does.
fn hit(facet: Facet, spot: Corner, lens: Lens) -> F64? {
  // A facet that's seen edge on, as the upright ones are from straight above, covers nothing.
  if lens.near.dot(facet.normal).abs() < 1e-9 { return none }

  start = lens.right * spot.x - lens.up * spot.y
  distance = (facet.corners[0] - start).dot(facet.normal) / lens.near.dot(facet.normal)
  place = start + lens.near * distance
  sides = [0, 1, 2, 3].map(i => {
    (from, to) = (facet.corners[i], facet.corners[(i + 1) % 4])
    (to - from).cross(place - from).dot(facet.normal)
  })

  if sides.all(side => side > 0.1) or sides.all(side => side < -0.1) { distance } else { none }
}

test "the last facet painted at a spot is the nearest" (around: u8, above: i8, is_standing: Bool) {
  lens = Camera {}.turned(F64(around) * 1.5, F64(above)).lens()
  painted = back_to_front(scroll(is_standing), lens)
  expect painted.size == 24
  for target in painted {
    for corner in target.corners {
      spot = lens.see(corner.mix(target.middle(), 0.3)).xy()
      hits = painted.filter_map(facet => hit(facet, spot, lens))
      expect hits.last() == hits.max()
    }
  }
}
