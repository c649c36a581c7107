import vectors { vec2 }
import ./plain { Plain }
import ./profile { Profile }
import ./samples { Sketch, profile_of }
import ./sheet { PleatCount, Sheet, Width }
import ./spans { Depth }

fn expect_like_plain(ring: Profile, pleats: PleatCount, depth: Depth, width: Width) {
  sheet = Sheet(ring, pleats, depth, width)
  plain = Plain {
    points: ring.points.map(point => vec2(F64(point.x), F64(point.y))),
    pleats,
    depth: sheet.depth_mm(),
    spread: F64(width),
  }

  // Half a tenth is the figure's rounding, and the page rounds each turn too.
  expect F64(tenths_between_ends(Form(sheet, 1.0)))
    .is_near(plain.distance_between_ends() * 10.0, 0.7)
}

test "the distance is that of a plain model, which measures every line" (
  sketch: Sketch,
  pleats: PleatCount,
  depth: Depth,
  width: Width,
) {
  line = sketch.profile()
  ring = line.with_inserted(line.points.size, line.points[0]) else return
  expect_like_plain(ring, pleats, depth, width)
}

test "the longest rings are measured as the plain model does, and match if they should" {
  corners: List<(Int, Int)> = [(240, 0), (240, 180), (0, 180), (0, 0)]
  ring = profile_of([(120, 0)] + corners + corners + corners + corners + [(120, 0)])
  expect_like_plain(ring, 20, 400, 300)
  expect find_mismatch(Form(Sheet(ring, 20, 400, 300), 1.0), :rectangle) is none

  sharp = profile_of(List.filled_by(19, i => (i % 2 * 240, i * 9)) + [(0, 0)])
  expect_like_plain(sharp, 20, 400, 300)
}

test "ends are warned of at 1.0 mm, and not at 0.9" {
  // With three bends, each line's ends are the pleats' depth apart.
  triangle = profile_of([(120, 20), (40, 20), (120, 160), (200, 20), (120, 20)])
  expect find_mismatch(Form(Sheet(triangle, 6, 10, 190), 1.0), :rectangle) == 10
  expect find_mismatch(Form(Sheet(triangle, 6, 9, 190), 1.0), :rectangle) is none
}
