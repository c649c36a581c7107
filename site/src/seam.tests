import ./form { Form }
import ./plain { Plain }
import ./profile { Profile }
import ./samples { Sketch, profile_of }
import ./sheet { PleatCount, SpreadMm }
import ./spans { Depth }

fn expect_like_plain(ring: Profile, pleats: PleatCount, depth: Depth, spread: SpreadMm) {
  sheet = Sheet(ring, pleats, depth, spread)
  plain = Plain.of(sheet)
  tenths = F64(tenths_between_ends(sheet, 100))
  expect tenths.is_near(plain.distance_between_ends() * 10.0, 0.5 + 1e-6)
  for percent in [7, 89, 400] {
    expected = plain.distance_between_ends() * F64(percent) / 10.0
    expect F64(tenths_between_ends(sheet, percent)).is_near(expected, 0.5 + 1e-4)
  }

  // The form that she sees has each end within 0.1 mm of its place.
  for line in 0..=sheet.strips() {
    side = Form(sheet, 1.0).side_view(line)
    expect (side[side.size - 1] - side[0]).length().is_near(tenths / 10.0, 0.15)
  }
}

test "the distance is that of a plain model, which measures every line" (
  sketch: Sketch,
  pleats: PleatCount,
  depth: Depth,
  spread: SpreadMm,
) {
  line = sketch.profile()
  ring = line.with_inserted(line.points.size, line.points[0]) else return
  expect_like_plain(ring, pleats, depth, spread)
}

test "the longest rings are measured as the plain model does, and match if they should" {
  corners: List<(Int, Int)> = [(240, 0), (240, 180), (0, 180), (0, 0)]
  ring = profile_of([(120, 0)] + corners + corners + corners + corners + [(120, 0)])
  expect_like_plain(ring, 20, 400, 300)
  expect find_mismatch(Sheet(ring, 20, 400, 300), :rectangle, 100) is none

  sharp = profile_of(List.filled_by(19, i => (i % 2 * 240, i * 9)) + [(0, 0)])
  expect_like_plain(sharp, 20, 400, 300)
}

test "ends are warned of at 1.0 mm, and not at 0.9" {
  // With three bends, each line's ends are the pleats' depth apart.
  triangle = profile_of([(120, 20), (40, 20), (120, 160), (200, 20), (120, 20)])
  expect find_mismatch(Sheet(triangle, 6, 10, 190), :rectangle, 100) == 10
  expect find_mismatch(Sheet(triangle, 6, 9, 190), :rectangle, 100) is none
}

test "ends are measured at her size, and then rounded" {
  // Its ends meet on a slant, which floats can't hold exactly.
  triangle = profile_of([(70, 50), (40, 20), (200, 20), (160, 140), (70, 50)])
  expect find_mismatch(Sheet(triangle, 6, 10, 190), :rectangle, 95) == 10
  expect find_mismatch(Sheet(triangle, 6, 10, 190), :rectangle, 94) is none
  expect find_mismatch(Sheet(triangle, 6, 3, 190), :rectangle, 400) == 12
}

test "the rounding of many sharp turns doesn't tip the figure" {
  line = Sketch {
    start: (237, 0),
    pairs: [
      (0, 2), (0, 12), (1, 0), (11, 0), (0, 28), (9, 0), (30, 24), (0, 8), (119, 4), (2, 79),
      (0, 0),
    ],
  }.profile()

  // Its ends are 2.53 mm apart.
  ring = line.with_inserted(line.points.size, line.points[0]) else panic("it closes")
  expect find_mismatch(Sheet(ring, 1, 26, 40), :rectangle, 100) == 25
}
