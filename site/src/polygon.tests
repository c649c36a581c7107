import vectors { vec2 }

fn square(left: F64, bottom: F64) -> List<Corner> {
  (right, top) = (left + 4.0, bottom + 4.0)
  [vec2(left, bottom), vec2(right, bottom), vec2(right, top), vec2(left, top)]
}

test "two squares share a rectangle, whichever way their corners go" {
  for window in [square(3.0, 1.0), square(3.0, 1.0).reversed()] {
    shared = overlap(square(0.0, 0.0), window)
    expect area(shared) == 3.0 and middle(shared) == vec2(3.5, 2.5)
  }
}

test "squares that are apart, or only touch, share no area" {
  expect overlap(square(0.0, 0.0), square(5.0, 0.0)).is_empty()
  expect area(overlap(square(0.0, 0.0), square(4.0, 0.0))) == 0.0
}

test "the box around some points takes each of its sides from any of them" {
  expect bounds([vec2(1.0, 5.0), vec2(-2.0, 3.0), vec2(4.0, 2.0), vec2(0.0, -1.0)])
    == (vec2(-2.0, -1.0), vec2(4.0, 5.0))
  expect bounds([vec2(1.0, 5.0)]) == (vec2(1.0, 5.0), vec2(1.0, 5.0))
}

test "a segment is cut at both ends, or left out" {
  window = square(0.0, 0.0)
  expect segment_within(vec2(-4.0, 0.0), vec2(12.0, 4.0), window)
    == some((vec2(0.0, 1.0), vec2(4.0, 2.0)))
  expect segment_within(vec2(3.0, -2.0), vec2(6.0, 1.0), window) is none
}
