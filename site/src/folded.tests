import vectors { vec3 }
import ./form { Form }
import ./measuring { extent }
import ./plain { Plain }
import ./samples { Sketch, extreme_profiles }
import ./sheet { PleatCount, SpreadMm }
import ./spans { Depth }

fn expect_like_plain(sheet: Sheet) {
  Folded { width, height, spread } = Folded(sheet)
  measured = vec3(F64(width.nm), F64(height.nm), F64(spread.nm)) / 1e6
  expect (measured - Plain.of(sheet).outside()).length() < 1e-5

  // The form that she sees has each corner within 0.1 mm of its place.
  form = Form(sheet, 1.0)
  expect (extent([form.side_view(0), form.side_view(1)]) - measured.xy()).length() < 0.2
}

test "the folded size is that of a plain model, which measures every corner" (
  sketch: Sketch,
  pleats: PleatCount,
  depth: Depth,
  spread: SpreadMm,
) {
  expect_like_plain(Sheet(sketch.profile(), pleats, depth, spread))
}

test "the folded size is that of the plain model at the limits" {
  for profile in extreme_profiles() {
    for depth in [1, 400] { expect_like_plain(Sheet(profile, 20, depth, 300)) }
  }
}
