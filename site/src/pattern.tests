import ./samples { Sketch }
import ./sheet { PleatCount }
import ./spans { Depth }

// How far inside the edge a place is.
fn inset(edge: [Flat], place: Flat) -> F64 {
  distances = List.filled_by(edge.size, i => {
    side = edge[(i + 1) % edge.size] - edge[i]
    side.cross(place - edge[i]) / side.length()
  })

  distances.min() else 0.0
}

test "however it's cut, a mark ends at the edge, or where ridges and valleys differ by two" (
  sketch: Sketch,
  pleats: PleatCount,
  depth: Depth,
  outline: Outline,
) {
  pattern = Pattern(Sheet(sketch.profile(), pleats, depth, 150), outline)
  var balances = Map<(u64, u64), Int>()
  for mark in pattern.marks {
    for end in [mark.from, mark.to] {
      expect inset(pattern.edge, end) > -1e-6
      if inset(pattern.edge, end) < 1e-6 { continue }
      balances.get_or_insert((end.x.bits(), end.y.bits()), 0) += if mark.fold == :ridge {
        1
      } else {
        -1
      }
    }
  }

  expect pattern.marks.size > 0 and balances.all((_, balance) => balance.abs() == 2)
}
