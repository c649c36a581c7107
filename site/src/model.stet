// The folded form as a solid thing: its facets, set around the origin.
import vectors { vec3 }
import ./form { Form }
import ./outline { Outline }
import ./polygon
import ./pose { Place }
import ./sheet { Flat, Node }

pub data Facet { corners: List<Place>, normal: Place }

pub fn Facet.middle(self) -> Place {
  var total = Place.zero()
  for corner in @corners { total += corner }
  total / F64(@corners.size)
}

pub data Model {
  // Each strip has a facet for each span, which has no corners if it's been cut away.
  strips: List<List<Facet>>,
  // The first two strips, before any cutting.
  whole_pleat: List<List<Facet>>,
  // A ball of this radius around the origin holds it all.
  radius: F64,
  floor: F64,
  // The direction from the first strip to the last.
  across: Place,
}

pub fn Model.new(form: Form, outline: Outline, is_standing: Bool) -> Model {
  edge = outline.edge(form.sheet)
  uncut = Outline.rectangle.edge(form.sheet)
  whole_pleat = List.filled_by(2, line => strip_at(form, line, uncut, is_standing))
  var strips = List.filled_by(form.sheet.strips(), line => strip_at(form, line, edge, is_standing))

  corners = strips.flat_map(strip => strip.flat_map(facet => facet.corners))
  (low, high) = bounds(corners)
  center = (low + high) / 2.0
  for edit strip in strips {
    for edit facet in strip { facet.corners = facet.corners.map(corner => corner - center) }
  }

  var radius = 0.0
  for corner in corners { radius = max(radius, (corner - center).length()) }
  across = set_down(vec3(0.0, 0.0, 1.0), is_standing)
  Model { strips, whole_pleat, radius, floor: low.y - center.y, across }
}

fn strip_at(form: Form, line: Int, edge: [Flat], is_standing: Bool) -> List<Facet> {
  List.filled_by(form.sheet.spans.size, row => {
    node = Node { row, line }
    pose = form.pose(node)
    corners = polygon.overlap(form.sheet.facet(node), edge)
    Facet {
      corners: corners.map(flat => set_down(pose.place(flat), is_standing)),
      normal: set_down(pose.normal(), is_standing),
    }
  })
}

// A form that stands on end has its profile on the floor.
fn set_down(place: Place, is_standing: Bool) -> Place {
  if is_standing { vec3(place.x, place.z, -place.y) } else { place }
}

fn bounds(places: [Place]) -> (Place, Place) {
  var low = places[0], high = places[0]
  for place in places { (low, high) = (low.min(place), high.max(place)) }
  (low, high)
}
