// Measures shapes for the other tests, without polygon.stet's functions, which they check.
import ./polygon { Corner }

// How far inside an edge a place is. The edge is convex, and turns from x toward y.
pub fn depth_inside(edge: [Corner], place: Corner) -> F64 {
  distances = List.filled_by(edge.size, i => {
    side = edge[(i + 1) % edge.size] - edge[i]
    side.cross(place - edge[i]) / side.length()
  })

  distances.min() else panic("there's no edge")
}

// The width and height of the box around some shapes.
pub fn extent(shapes: [List<Corner>]) -> Corner {
  (low, high) = box_around(shapes)
  high - low
}

// Moves and scales a picture, so that the box around it starts at 0 and has this diagonal.
pub fn fitted(shapes: [List<Corner>], diagonal: F64) -> List<List<Corner>> {
  (low, high) = box_around(shapes)
  scale = diagonal / (high - low).length()
  shapes.map(shape => shape.map(corner => (corner - low) * scale))
}

fn box_around(shapes: [List<Corner>]) -> (Corner, Corner) {
  corners = shapes.flat_map(shape => shape)
  var low = corners[0], high = corners[0]
  for corner in corners { (low, high) = (low.min(corner), high.max(corner)) }
  (low, high)
}
