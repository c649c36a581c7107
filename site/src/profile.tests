import ./samples { points_of, profile_of }

fn accepts(pairs: [(Int, Int)]) -> Bool { Profile.through(points_of(pairs)) is not none }

test "a profile has at least two points, all on the board" {
  expect accepts([(0, 0), (240, 180)])
  expect not accepts([(0, 0)])
  expect not accepts([(0, 0), (241, 180)])
  expect not accepts([(0, -1), (240, 180)])
  expect not accepts([(0, 0), (Int.max_value(), 0)])
}

test "a profile has at most twenty points" {
  saw = List.filled_by(21, i => (i * 10, i % 2 * 30))
  expect accepts(saw[..20]) and not accepts(saw)
}

test "neighboring points are at least a centimeter apart" {
  expect accepts([(0, 0), (6, 8)])
  expect not accepts([(0, 0), (7, 7)])
}

test "a bend neither goes straight on nor doubles back" {
  expect accepts([(0, 0), (100, 0), (190, 3)]) and accepts([(0, 0), (100, 0), (10, 3)])
  expect not accepts([(0, 0), (100, 0), (190, 2)])
  expect not accepts([(0, 0), (100, 0), (10, 2)])
}

test "a turn to the left is positive" {
  steps = profile_of([(0, 0), (50, 0), (50, 50), (100, 100)])
  expect steps.degrees_at(1).is_near(90.0, 1e-9) and steps.degrees_at(2).is_near(-45.0, 1e-9)
}

test "an edit that would leave the line unfoldable is refused" {
  roof = profile_of([(0, 0), (50, 50), (100, 0)])
  expect roof.with_moved(1, Point { x: 50, y: 0 }) is none
  expect roof.with_moved(1, Point { x: 9, y: 60 }) == profile_of([(0, 0), (9, 60), (100, 0)])
  expect roof.with_inserted(1, Point { x: 25, y: 25 }) is none
  expect roof.without(1) == profile_of([(0, 0), (100, 0)])
  expect profile_of([(0, 0), (100, 0)]).without(0) is none
}
