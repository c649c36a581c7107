import ./samples { Sketch, profile_of }

test "a right angle's zigzag reaches half the depth" {
  spans = spans_of(profile_of([(0, 0), (0, 30), (40, 30)]))
  expect spans == [
    Span { length: 30_000_000, start: 0, end: -50_000 },
    Span { length: 40_000_000, start: -50_000, end: 0 },
  ]
}

test "two turns the same way share the span between them" {
  // Each zigzag takes 9 of the 20 mm, which leaves the clearance.
  staple = spans_of(profile_of([(0, 0), (0, 100), (20, 100), (20, 0)]))
  expect fit_depth(staple, 300) == 180
  expect fit_depth(staple, 180) == 180
  expect fit_depth(staple, 50) == 50
}

test "two opposite turns nest, however close they are" {
  step = spans_of(profile_of([(0, 0), (0, 100), (10, 100), (10, 180)]))
  expect fit_depth(step, 400) == 400
}

test "a zigzag stays off the edge of the sheet" {
  expect fit_depth(spans_of(profile_of([(0, 0), (0, 12), (100, 12)])), 400) == 200
}

test "the gentlest bends around the shortest span still leave some depth" {
  expect fit_depth(spans_of(profile_of([(0, 0), (30, 1), (40, 1), (70, 0)])), 400) == 1
}

test "each lean is the cotangent of half the turn" (sketch: Sketch) {
  profile = sketch.profile()
  for i, span in spans_of(profile) {
    if i == 0 { continue }
    half_turn = profile.degrees_at(i).to_radians() / 2.0
    expect F64(span.start).is_near(50_000.0 / half_turn.tan(), 0.51)
  }
}

test "the sharpest and the gentlest bends have the leans worked out by hand" {
  // The cotangent of either turn is 30, and the square root of 901 is 30.016662.
  expect spans_of(profile_of([(0, 0), (100, 0), (190, 3)]))[0].end == 3_000_833
  expect spans_of(profile_of([(0, 3), (100, 3), (10, 0)]))[0].end == -833
}
