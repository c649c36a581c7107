import ./samples { Sketch, profile_of }

// Two right turns, so each zigzag reaches 4 mm. Each strip is 8 mm deep and 15 mm across, so 17
// wide.
fn staple() -> Sheet {
  Sheet(profile_of([(0, 0), (0, 50), (30, 50), (30, 10)]), 2, 80, 60)
}

fn row_of(sheet: Sheet, row: Int) -> List<F64> { sheet.row(row).map(flat => flat.y) }

test "the sheet is as long as the profile, and wider than the form" {
  expect staple().length_mm() == 120.0 and staple().width_mm() == 68.0
}

test "the ends are straight, and two turns the same way make diamonds" {
  expect row_of(staple(), 0) == [0.0, 0.0, 0.0, 0.0, 0.0]
  expect row_of(staple(), 1) == [54.0, 46.0, 54.0, 46.0, 54.0]
  expect row_of(staple(), 2) == [76.0, 84.0, 76.0, 84.0, 76.0]
  expect row_of(staple(), 3) == [120.0, 120.0, 120.0, 120.0, 120.0]
}

test "opposite turns make a herringbone" {
  step = Sheet(profile_of([(0, 0), (0, 50), (30, 50), (30, 90)]), 1, 80, 60)
  expect row_of(step, 1) == [54.0, 46.0, 54.0]
  expect row_of(step, 2) == [84.0, 76.0, 84.0]
}

test "a facet goes round its four nodes" {
  expect staple().facet(Node { row: 1, line: 1 })
    == [vec2(17.0, 46.0), vec2(34.0, 54.0), vec2(34.0, 76.0), vec2(17.0, 84.0)]
}

test "the facets cover the sheet just once" (sketch: Sketch, pleats: PleatCount, depth: Depth) {
  sheet = Sheet(sketch.profile(), pleats, depth, 200)
  var area = 0.0
  for row in 0..sheet.spans.size {
    for line in 0..sheet.strips() {
      corners = sheet.facet(Node { row, line })
      sides = (corners[3].y - corners[0].y).abs() + (corners[2].y - corners[1].y).abs()
      area += sides / 2.0 * (corners[1].x - corners[0].x)
    }
  }

  expect area.is_near(sheet.width_mm() * sheet.length_mm(), 1e-3)
}
