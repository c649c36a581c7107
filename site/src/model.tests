import ./samples { Sketch }
import ./sheet { PleatCount, Sheet }
import ./spans { Depth }

fn area_of(facet: Facet) -> F64 {
  var twice = Place.zero()
  for i, corner in facet.corners {
    twice += corner.cross(facet.corners[(i + 1) % facet.corners.size])
  }

  twice.length() / 2.0
}

test "the model has just the paper that's inside the outline" (
  sketch: Sketch,
  pleats: PleatCount,
  depth: Depth,
  outline: Outline,
) {
  sheet = Sheet(sketch.profile(), pleats, depth, 150)
  model = Model(Form(sheet, sketch.profile(), 1.0), outline, false)
  area = model.strips.sum(strip => strip.sum(facet => area_of(facet)))
  expect area.is_near(polygon.area(outline.edge(sheet)), 1e-3)
}
