// Convex polygons in a plane, given by their corners in either direction.
import vectors { Vec2 }

pub type Corner = Vec2<F64>

// It's positive if the corners turn from x toward y.
fn signed_area(corners: [Corner]) -> F64 {
  var twice = 0.0
  for i, corner in corners { twice += corner.cross(corners[(i + 1) % corners.size]) }
  twice / 2.0
}

pub fn area(corners: [Corner]) -> F64 { signed_area(corners).abs() }

pub fn middle(corners: [Corner]) -> Corner {
  Corner { x: corners.sum(corner => corner.x), y: corners.sum(corner => corner.y) }
    / F64(corners.size)
}

// The same polygon, with its corners turning from x toward y.
pub fn wound(corners: [Corner]) -> List<Corner> {
  if signed_area(corners) < 0.0 { corners.reversed() } else { corners }
}

// The part that two polygons share, which is empty if they're apart.
pub fn overlap(subject: [Corner], window: [Corner]) -> List<Corner> {
  edge = wound(window)
  var kept: List<Corner> = subject
  for i, from in edge { kept = left_of(kept, from, edge[(i + 1) % edge.size]) }
  kept
}

fn left_of(corners: [Corner], from: Corner, to: Corner) -> List<Corner> {
  var kept = List<Corner>()
  for i, corner in corners {
    next = corners[(i + 1) % corners.size]
    (here, there) = ((to - from).cross(corner - from), (to - from).cross(next - from))
    if here >= 0.0 { kept.push(corner) }
    if here * there < 0.0 { kept.push(corner.mix(next, here / (here - there))) }
  }

  kept
}

// The part of a segment that's inside a polygon, which has to be `wound`.
pub fn segment_within(from: Corner, to: Corner, edge: [Corner]) -> (Corner, Corner)? {
  // An end that's inside is kept just where it is.
  claim if is_inside(from, edge) { result is some((start, _)) and identical(start, from) }
  claim if is_inside(to, edge) { result is some((_, end)) and identical(end, to) }

  var start = from, end = to
  for i, corner in edge {
    invariant if is_inside(from, edge) { identical(start, from) }
    invariant if is_inside(to, edge) { identical(end, to) }

    side = edge[(i + 1) % edge.size] - corner
    (here, there) = (side.cross(start - corner), side.cross(end - corner))
    if here <= 0.0 and there <= 0.0 { return none }
    if here < 0.0 { start = start.mix(end, here / (here - there)) }
    if there < 0.0 { end = start.mix(end, here / (here - there)) }
  }

  (start, end)
}

// Whether a box, given by its least and greatest corners, is all beyond one side of a polygon that's
// `wound`. If a box overlaps the polygon's bounds, that's the only way for it to miss the polygon.
pub fn shuts_out(edge: [Corner], box: (Corner, Corner)) -> Bool {
  (low, high) = box
  for i, corner in edge {
    side = edge[(i + 1) % edge.size] - corner
    innermost = Corner {
      x: if side.y > 0.0 { low.x } else { high.x },
      y: if side.x > 0.0 { high.y } else { low.y },
    }

    if side.cross(innermost - corner) <= 0.0 { return true }
  }

  false
}

// Whether a point is inside a polygon that's `wound`, and not on its edge.
pub spec fn is_inside(point: Corner, edge: [Corner]) -> Bool {
  every i, corner in edge {
    (edge[(i + 1) % edge.size] - corner).cross(point - corner) > 0.0
  }
}
