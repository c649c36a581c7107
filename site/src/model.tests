import ./samples { Sketch }
import ./sheet { PleatCount }
import ./spans { Depth }

fn area_of(facet: Facet) -> F64 {
  var twice = Place.zero()
  for i, corner in facet.corners {
    twice += corner.cross(facet.corners[(i + 1) % facet.corners.size])
  }

  twice.length() / 2.0
}

test "the model has just the paper that's inside the outline" (
  sketch: Sketch,
  pleats: PleatCount,
  depth: Depth,
  outline: Outline,
) {
  sheet = Sheet(sketch.profile(), pleats, depth, 150)
  model = Model(Form(sheet, 1.0), outline, false)
  area = model.strips.sum(strip => strip.sum(facet => area_of(facet)))
  expect area.is_near(polygon.area(outline.edge(sheet)), 1e-3)
}

test "each facet has the sides and diagonals that it has on the sheet" (
  sketch: Sketch,
  depth: Depth,
  progress: u8,
  is_standing: Bool,
) {
  sheet = Sheet(sketch.profile(), 3, depth, 150)
  model = Model(Form(sheet, F64(progress) / 255.0), :rectangle, is_standing)
  for line, strip in model.strips {
    for row, facet in strip {
      flats = sheet.facet(Node { row, line })
      for (i, j) in [(0, 1), (1, 2), (2, 3), (3, 0), (0, 2), (1, 3)] {
        folded = (facet.corners[i] - facet.corners[j]).length()
        expect folded.is_near((flats[i] - flats[j]).length(), 1e-9)
      }
    }
  }
}

test "the model rests on its floor, and just fits its ball" (sketch: Sketch, is_standing: Bool) {
  model = Model(Form(Sheet(sketch.profile(), 2, 80, 150), 1.0), :leaf, is_standing)
  corners = model.strips.flat_map(strip => strip.flat_map(facet => facet.corners))
  expect corners.map(corner => corner.y).min() == model.floor
  expect corners.map(corner => corner.length()).max() == model.radius
}

test "standing the form on end turns it, and doesn't mirror it" (sketch: Sketch) {
  form = Form(Sheet(sketch.profile(), 2, 80, 150), 1.0)
  for is_standing in [false, true] {
    for facet in Model(form, :rectangle, is_standing).strips.flat_map(strip => strip) {
      [a, b, c, d] = facet.corners else panic("an uncut facet has four corners")
      expect ((c - a).cross(d - b).normalize_or_zero() - facet.normal).length() < 1e-6
    }
  }
}
