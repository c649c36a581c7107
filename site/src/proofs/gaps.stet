// The steps of `leaves_a_third` and `gap_is_2_mm`, which follow the rounding from a line's length
// to its gap's.
part of gaps

proof fn moves_a_third_at_most(from: Flat, to: Flat, share: F64) {
  require is_in_reach(from), is_in_reach(to), 0.0 <= share <= 1.0 / 3.0 + 1e-12
  claim (from.mix(to, share).x - from.x).abs() <= (to.x - from.x).abs() / 3.0 + 1e-7
  claim (from.mix(to, share).y - from.y).abs() <= (to.y - from.y).abs() / 3.0 + 1e-7
}

proof fn a_third_is_left(from: F64, start: F64, end: F64, to: F64) {
  require from.abs() <= 1e4, to.abs() <= 1e4
  require (start - from).abs() <= (to - from).abs() / 3.0 + 1e-7
  require (end - to).abs() <= (from - to).abs() / 3.0 + 1e-7
  claim (end - start).abs() >= (to - from).abs() / 3.0 - 1e-6
}

proof fn moves_2_mm(from: Flat, to: Flat, length: F64, scale: F64) {
  require is_in_reach(from), is_in_reach(to), 0.009 <= scale <= 4.01
  require length == (to - from).length() or length == (from - to).length(), length * scale >= 6.0
  claim ((from.mix(to, 2.0 / (length * scale)) - from).length() * scale - 2.0).abs() <= 0.001

  prove 1.4 <= length <= 3e4

  spec share = 2.0 / (length * scale)
  prove 0.0 <= share <= 1.0
  prove (share * length * scale - 2.0).abs() <= 1e-9
  prove 0.4 <= share * length <= 230.0
  spec moved = from.mix(to, share) - from
  spec whole = to - from
  prove (moved.x - whole.x * share).abs() <= 1e-10 and (moved.y - whole.y * share).abs() <= 1e-10
  prove (whole.length_squared() - (from - to).length_squared()).abs() <= 3e-6
  prove (length * length - whole.length_squared()).abs() <= 1e-5
  squares_scale(moved, whole, length, share)
  roots_are_near(moved.length_squared(), share * length)
  prove ((moved.length() - share * length) * scale).abs() <= 5e-4
}

proof fn squares_scale(moved: Flat, whole: Flat, length: F64, share: F64) {
  require whole.x.abs() <= 2.1e4, whole.y.abs() <= 2.1e4, 0.0 <= share <= 1.0
  require (length * length - whole.length_squared()).abs() <= 1e-5, 1.4 <= length <= 3e4
  require (moved.x - whole.x * share).abs() <= 1e-10, (moved.y - whole.y * share).abs() <= 1e-10
  claim (moved.length_squared() - (share * length) * (share * length)).abs() <= 6e-5

  prove moved.x.abs() <= 2.2e4 and moved.y.abs() <= 2.2e4
  prove ((moved.x - whole.x * share) * (moved.x + whole.x * share)).abs() <= 5e-6
  prove ((moved.y - whole.y * share) * (moved.y + whole.y * share)).abs() <= 5e-6
  prove (moved.length_squared() - (whole * share).length_squared()).abs() <= 2e-5
  prove ((whole * share).length_squared() - whole.length_squared() * (share * share)).abs() <= 5e-6
  prove ((length * length - whole.length_squared()) * (share * share)).abs() <= 1.1e-5
  prove (length * length * (share * share) - whole.length_squared() * (share * share)).abs() <= 2e-5
  prove (length * length * (share * share) - (share * length) * (share * length)).abs() <= 5e-6
}

proof fn roots_are_near(square: F64, root: F64) {
  require 0.4 <= root <= 230.0, (square - root * root).abs() <= 6e-5
  claim (square.sqrt() - root).abs() <= 1e-4
}
