// The folded form as a solid thing: its facets, set around the origin.
import ./form { Form }
import ./outline { Outline }
import ./polygon
import ./pose { Place }
import ./sheet { Flat, Node }

pub data Facet { corners: List<Place>, normal: Place }

pub fn Facet.middle(self) -> Place {
  var total = Place.zero()
  for corner in @corners { total += corner }
  total / F64(@corners.size)
}

pub data Model {
  // Each strip has a facet for each span, which has no corners if it's been cut away.
  strips: List<List<Facet>>,
  // The first two strips, before any cutting.
  whole_pleat: List<List<Facet>>,
  // A ball of this radius around the origin holds it all.
  radius: F64,
  floor: F64,
}

pub fn Model.new(form: Form, outline: Outline) -> Model {
  edge = outline.edge(form.sheet)
  uncut = Outline.rectangle.edge(form.sheet)
  whole_pleat = List.filled_by(2, line => strip_at(form, line, uncut))
  var strips = List.filled_by(form.sheet.strips(), line => strip_at(form, line, edge))

  corners = strips.flat_map(strip => strip.flat_map(facet => facet.corners))
  (low, high) = bounds(corners)
  center = (low + high) / 2.0
  for edit strip in strips {
    for edit facet in strip { facet.corners = facet.corners.map(corner => corner - center) }
  }

  var radius = 0.0
  for corner in corners { radius = max(radius, (corner - center).length()) }
  Model { strips, whole_pleat, radius, floor: low.y - center.y }
}

fn strip_at(form: Form, line: Int, edge: [Flat]) -> List<Facet> {
  List.filled_by(form.sheet.spans.size, row => {
    node = Node { row, line }
    pose = form.pose(node)
    corners = polygon.overlap(form.sheet.facet(node), edge)
    Facet { corners: corners.map(flat => pose.place(flat)), normal: pose.normal() }
  })
}

fn bounds(places: [Place]) -> (Place, Place) {
  var low = places[0], high = places[0]
  for place in places { (low, high) = (low.min(place), high.max(place)) }
  (low, high)
}
