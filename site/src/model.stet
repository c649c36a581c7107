// The folded form as a solid thing: its facets, set around the origin.
import ./form { Form }
import ./pose { Place }
import ./sheet { Node }

pub data Facet { corners: List<Place>, normal: Place }

pub fn Facet.middle(self) -> Place {
  var total = Place.zero()
  for corner in @corners { total += corner }
  total / F64(@corners.size)
}

pub data Model {
  // Each strip has a facet for each span.
  strips: List<List<Facet>>,
  // A ball of this radius around the origin holds it all.
  radius: F64,
  floor: F64,
}

pub fn Model.new(form: Form) -> Model {
  var strips = List.filled_by(
    form.sheet.strips(),
    line => List.filled_by(form.sheet.spans.size, row => facet_at(form, Node { row, line })),
  )

  corners = strips.flat_map(strip => strip.flat_map(facet => facet.corners))
  (low, high) = bounds(corners)
  center = (low + high) / 2.0
  for edit strip in strips {
    for edit facet in strip { facet.corners = facet.corners.map(corner => corner - center) }
  }

  var radius = 0.0
  for corner in corners { radius = max(radius, (corner - center).length()) }
  Model { strips, radius, floor: low.y - center.y }
}

fn facet_at(form: Form, node: Node) -> Facet {
  pose = form.pose(node)
  Facet { corners: form.sheet.facet(node).map(flat => pose.place(flat)), normal: pose.normal() }
}

fn bounds(places: [Place]) -> (Place, Place) {
  var low = places[0], high = places[0]
  for place in places { (low, high) = (low.min(place), high.max(place)) }
  (low, high)
}
