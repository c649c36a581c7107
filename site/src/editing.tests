import ./samples { Sketch, profile_of }

fn roof() -> Profile { profile_of([(0, 50), (100, 90), (200, 50)]) }

test "a dragged point goes where it's put, and stops at the edge of the board" {
  expect dragged(roof(), 1, Point { x: 70, y: 120 }).points[1] == Point { x: 70, y: 120 }
  expect dragged(roof(), 1, Point { x: -500, y: 999 }).points[1] == Point { x: 0, y: 180 }
}

test "a dragged point keeps off the straight line, and off its neighbor" {
  expect dragged(roof(), 1, Point { x: 100, y: 51 }).points[1] == Point { x: 100, y: 52 }
  expect dragged(roof(), 0, Point { x: 100, y: 89 }).points[0] == Point { x: 100, y: 80 }
}

test "a nudged point hops over the straight line" {
  low = profile_of([(0, 50), (100, 52), (200, 50)])
  expect nudged(low, 1, Point { x: 0, y: -1 }).points[1] == Point { x: 100, y: 48 }
  expect nudged(low, 0, Point { x: -1, y: 0 }) == low
}

test "a new bend stands well out from its span" {
  expect with_bend_in(profile_of([(0, 0), (200, 0)]), 0)
    == profile_of([(0, 0), (100, 40), (200, 0)])
}

test "there's no new bend in a span that's too short" {
  expect with_bend_in(profile_of([(50, 50), (60, 50)]), 0) is none
}

type Aside = Int where -12 <= it <= 12

// It's dragged close to one of the profile's points, where many places aren't allowed.
test "a dragged point goes to the nearest place that's allowed" (
  sketch: Sketch,
  picks: (u8, u8),
  aside: (Aside, Aside),
) {
  profile = sketch.profile()
  index = Int(picks.0) % profile.points.size
  near = profile.points[Int(picks.1) % profile.points.size]
  target = Point { x: (near.x + aside.0).clamp(0, 240), y: (near.y + aside.1).clamp(0, 180) }
  found = dragged(profile, index, target).points[index].distance_squared(target)
  for x in target.x - 16..=target.x + 16 {
    for y in target.y - 16..=target.y + 16 {
      place = Point { x, y }
      expect place.distance_squared(target) >= found or profile.with_moved(index, place) is none
    }
  }
}
