// Rounding never reverses an order, so a box's innermost corner is innermost in floats too.
part of polygon

proof fn is_innermost(box: (Corner, Corner), from: Corner, to: Corner, point: Corner) {
  require is_in_reach(box.0), is_in_reach(box.1), is_in_reach(from), is_in_reach(to)
  require is_in_box(point, box)
  claim (to - from).cross(point - from) <= (to - from).cross(innermost(box, to - from) - from)

  spec side = to - from
  spec best = innermost(box, side)
  products_keep_order(side.x, point.y, best.y, from.y)
  products_keep_order(side.y, best.x, point.x, from.x)
}

proof fn products_keep_order(factor: F64, a: F64, b: F64, origin: F64) {
  require factor.abs() <= 3e5, a.abs() <= 1e5, b.abs() <= 1e5, origin.abs() <= 1e5
  require if factor > 0.0 { a <= b } else { a >= b }
  claim -1e12 <= factor * (a - origin) <= factor * (b - origin) <= 1e12
}
