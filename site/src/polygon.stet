// Convex polygons in a plane, given by their corners in either direction.
import vectors { Vec2 }

part proofs/polygon

pub type Corner = Vec2<F64>

// It's positive if the corners turn from x toward y.
fn signed_area(corners: [Corner]) -> F64 {
  var twice = 0.0
  for i, corner in corners { twice += corner.cross(corners[(i + 1) % corners.size]) }
  twice / 2.0
}

pub fn area(corners: [Corner]) -> F64 { signed_area(corners).abs() }

pub fn middle(corners: [Corner]) -> Corner {
  Corner { x: corners.sum(corner => corner.x), y: corners.sum(corner => corner.y) }
    / F64(corners.size)
}

// The least and greatest corners of the box around some points.
pub fn bounds(points: [Corner]) -> (Corner, Corner) {
  require not points.is_empty()

  var low = points[0], high = points[0]
  for point in points { (low, high) = (low.min(point), high.max(point)) }
  (low, high)
}

// The same polygon, with its corners turning from x toward y.
pub fn wound(corners: [Corner]) -> List<Corner> {
  if signed_area(corners) < 0.0 { corners.reversed() } else { corners }
}

// The part that two polygons share, which is empty if they're apart.
pub fn overlap(subject: [Corner], window: [Corner]) -> List<Corner> {
  edge = wound(window)
  var kept: List<Corner> = subject
  for i, from in edge { kept = left_of(kept, from, edge[(i + 1) % edge.size]) }
  kept
}

fn left_of(corners: [Corner], from: Corner, to: Corner) -> List<Corner> {
  var kept = List<Corner>()
  for i, corner in corners {
    next = corners[(i + 1) % corners.size]
    (here, there) = ((to - from).cross(corner - from), (to - from).cross(next - from))
    if here >= 0.0 { kept.push(corner) }
    if here * there < 0.0 { kept.push(corner.mix(next, here / (here - there))) }
  }

  kept
}

// The part of a segment that's inside a polygon, which has to be `wound`.
pub fn segment_within(from: Corner, to: Corner, edge: [Corner]) -> (Corner, Corner)? {
  // An end that's inside is kept just where it is.
  claim if is_inside(from, edge) { result is some((start, _)) and identical(start, from) }
  claim if is_inside(to, edge) { result is some((_, end)) and identical(end, to) }

  var start = from, end = to
  for i, corner in edge {
    invariant if is_inside(from, edge) { identical(start, from) }
    invariant if is_inside(to, edge) { identical(end, to) }

    side = edge[(i + 1) % edge.size] - corner
    (here, there) = (side.cross(start - corner), side.cross(end - corner))
    if here <= 0.0 and there <= 0.0 { return none }
    if here < 0.0 { start = start.mix(end, here / (here - there)) }
    if there < 0.0 { end = start.mix(end, here / (here - there)) }
  }

  (start, end)
}

// Whether a polygon that's `wound` has a point inside it, and not on its edge.
pub fn encloses(edge: [Corner], point: Corner) -> Bool {
  claim result == is_inside(point, edge)

  for i, corner in edge {
    if not ((edge[(i + 1) % edge.size] - corner).cross(point - corner) > 0.0) { return false }
  }

  true
}

// Whether a box, given by its least and greatest corners, is all beyond one side of a polygon
// that's `wound`. If a box overlaps the polygon's bounds, that's the only way for it to miss the
// polygon.
pub fn shuts_out(edge: [Corner], box: (Corner, Corner)) -> Bool {
  claim result == any i, corner in edge { is_beyond(box, corner, edge[(i + 1) % edge.size]) }

  for i, corner in edge {
    if is_beyond(box, corner, edge[(i + 1) % edge.size]) { return true }
  }

  false
}

fn is_beyond(box: (Corner, Corner), from: Corner, to: Corner) -> Bool {
  (to - from).cross(innermost(box, to - from) - from) <= 0.0
}

// The corner of a box that's furthest toward the inside of a side that runs this way.
fn innermost(box: (Corner, Corner), side: Corner) -> Corner {
  Corner {
    x: if side.y > 0.0 { box.0.x } else { box.1.x },
    y: if side.x > 0.0 { box.1.y } else { box.0.y },
  }
}

// No point of a box that's shut out is inside the polygon.
pub proof fn shut_out_is_outside(edge: [Corner], box: (Corner, Corner), point: Corner) {
  require every corner in edge { is_in_reach(corner) }, is_in_reach(box.0), is_in_reach(box.1)
  require shuts_out(edge, box), is_in_box(point, box)
  claim not is_inside(point, edge)

  prove every i, corner in edge {
    if is_beyond(box, corner, edge[(i + 1) % edge.size]) {
      (edge[(i + 1) % edge.size] - corner).cross(point - corner) <= 0.0
    }
  } by {
    is_innermost(box, corner, edge[(i + 1) % edge.size], point)
  }
}

// This is 100 m, which is more than any pattern, and only serves to rule out infinities.
spec fn is_in_reach(point: Corner) -> Bool { point.x.abs() <= 1e5 and point.y.abs() <= 1e5 }

spec fn is_in_box(point: Corner, box: (Corner, Corner)) -> Bool {
  box.0.x <= point.x <= box.1.x and box.0.y <= point.y <= box.1.y
}

// Whether a point is inside a polygon that's `wound`, and not on its edge.
pub spec fn is_inside(point: Corner, edge: [Corner]) -> Bool {
  every i, corner in edge {
    (edge[(i + 1) % edge.size] - corner).cross(point - corner) > 0.0
  }
}
