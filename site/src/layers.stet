// Puts facets in the order to paint them, since SVG can only hide one thing by covering it.
//
// Sorting by distance isn't enough for long facets that pass close to each other. But the strips
// lie side by side between parallel planes, so the far ones go first. That leaves only each strip's
// own facets, which are few enough to compare in pairs.
import ./camera { Lens }
import ./model { Facet, Model }
import ./polygon { Corner }

pub fn back_to_front(model: Model, lens: Lens) -> List<Facet> {
  // Every pleat looks the same, so the order that suits the first suits them all.
  orders = model.whole_pleat.map(strip => order_within(strip, lens))
  var strips =
    List.filled_by(model.strips.size, line => orders[line % 2].map(row => model.strips[line][row]))

  if lens.near.dot(model.across()) < 0.0 { strips.reverse() }
  strips.flat_map(strip => strip.filter(facet => facet.corners.size >= 3))
}

fn order_within(strip: [Facet], lens: Lens) -> List<Int> {
  var behind = List.filled(strip.size, List<Int>())
  for i in 0..strip.size {
    for j in 0..i {
      lead = nearer_by(strip[i], strip[j], lens) else continue
      if lead > 0.0 { behind[i].push(j) } else { behind[j].push(i) }
    }
  }

  var waiting = List.filled_by(strip.size, i => i), order = List<Int>()
  while not waiting.is_empty() {
    // If the paper passes through itself, there may be no right order, and then any will do.
    next = waiting.find_where(i => behind[i].all(j => order.has(j))) else 0
    order.push(waiting.remove(next))
  }

  order
}

// How much nearer `a` is than `b`, or none if neither covers any of the other.
fn nearer_by(a: Facet, b: Facet, lens: Lens) -> F64? {
  (a_outline, b_outline) = (outline(a, lens), outline(b, lens))
  if polygon.area(b_outline) < speck { return none }
  shared = polygon.overlap(a_outline, b_outline)
  if polygon.area(shared) < speck { return none }

  spot = polygon.middle(shared)
  nearness(a, spot, lens) - nearness(b, spot, lens)
}

// An area in square millimeters that's too small to see.
const speck = 1e-4

pub fn outline(facet: Facet, lens: Lens) -> List<Corner> {
  facet.corners.map(corner => lens.see(corner).xy())
}

// How near the facet's plane is, at this spot in the picture.
fn nearness(facet: Facet, spot: Corner, lens: Lens) -> F64 {
  (corner, normal) = (lens.see(facet.corners[0]), lens.see(facet.normal))
  corner.z - normal.xy().dot(spot - corner.xy()) / normal.z
}
