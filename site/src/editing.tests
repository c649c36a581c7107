import ./samples { profile_of }

fn roof() -> Profile { profile_of([(0, 50), (100, 90), (200, 50)]) }

test "a dragged point goes where it's put, and stops at the edge of the board" {
  expect dragged(roof(), 1, Point { x: 70, y: 120 }).points[1] == Point { x: 70, y: 120 }
  expect dragged(roof(), 1, Point { x: -500, y: 999 }).points[1] == Point { x: 0, y: 180 }
}

test "a dragged point keeps off the straight line, and off its neighbor" {
  expect dragged(roof(), 1, Point { x: 100, y: 51 }).points[1] == Point { x: 100, y: 52 }
  expect dragged(roof(), 0, Point { x: 100, y: 89 }).points[0] == Point { x: 100, y: 80 }
}

test "a nudged point hops over the straight line" {
  low = profile_of([(0, 50), (100, 52), (200, 50)])
  expect nudged(low, 1, Point { x: 0, y: -1 }).points[1] == Point { x: 100, y: 48 }
  expect nudged(low, 0, Point { x: -1, y: 0 }) == low
}

test "a new bend stands well out from its span" {
  expect with_bend_in(profile_of([(0, 0), (200, 0)]), 0)
    == profile_of([(0, 0), (100, 40), (200, 0)])
}

test "there's no new bend in a span that's too short" {
  expect with_bend_in(profile_of([(50, 50), (60, 50)]), 0) is none
}
