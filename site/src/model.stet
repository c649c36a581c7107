// The folded form as a solid thing: its facets, set around the origin.
import vectors { vec3 }
import ./form { Form, stays_joined }
import ./outline { Outline }
import ./polygon
import ./pose { Place, Pose, are_as_far_apart, are_within, is_in_room, keeps_distances, reach_mm }
import ./sheet { Flat, Node, Sheet, is_in_reach }

part proofs/model

// How the whole form is put on show: lying or standing, and with `center` moved to the origin.
pub data Stance { is_standing: Bool, center: Place }
  where center.x.abs() <= reach_mm and center.y.abs() <= reach_mm and center.z.abs() <= reach_mm

fn Stance.show(self, place: Place) -> Place { set_down(place, @is_standing) - @center }

// A piece of paper, with its corners on the sheet and in the model.
pub type Facet {
  pub readonly flats: List<Flat>,
  pub readonly corners: List<Place>,
  pub readonly normal: Place,
}
  // Every side and diagonal is as long in the model as on the sheet.
  claim @corners.size == @flats.size
  claim every i, a in @flats {
    every j, b in @flats { are_as_far_apart(@corners[i], @corners[j], a, b) }
  }

fn Facet.new(take flats: List<Flat>, pose: Pose, stance: Stance) -> Facet {
  require flats.all(flat => flat.x.abs() <= reach_mm and flat.y.abs() <= reach_mm)
  claim identical(result.flats, flats) and is_posed(result, pose, stance)

  prove every a in flats {
    every b in flats {
      are_as_far_apart(stance.show(pose.place(a)), stance.show(pose.place(b)), a, b)
    }
  } by {
    shows_distances(stance, pose, a, b)
  }

  corners = flats.map(flat => stance.show(pose.place(flat)))
  Facet { flats, corners, normal: set_down(pose.normal(), stance.is_standing) }
}

spec fn is_posed(facet: Facet, pose: Pose, stance: Stance) -> Bool {
  every i, flat in facet.flats { identical(facet.corners[i], stance.show(pose.place(flat))) }
}

pub fn Facet.middle(self) -> Place {
  var total = Place.zero()
  for corner in @corners { total += corner }
  total / F64(@corners.size)
}

pub type Model {
  // Each strip has a facet for each span, which has no corners if it's been cut away.
  pub readonly strips: List<List<Facet>>,
  // The first two strips, before any cutting.
  pub readonly whole_pleat: List<List<Facet>>,
  // A ball of this radius around the origin holds it all.
  pub readonly radius: F64,
  pub readonly floor: F64,
  pub readonly stance: Stance,
}

pub fn Model.new(form: Form, outline: Outline, is_standing: Bool) -> Model {
  claim result.is_of(form, outline) and result.stance.is_standing == is_standing

  (sheet, edge) = (form.sheet, outline.edge(form.sheet))
  pieces = List.filled_by(
    sheet.strips(),
    line => List.filled_by(sheet.spans.size, row => cut(sheet, Node { row, line }, outline, edge)),
  )
  stance = centered(form, pieces, is_standing)
  strips = List.filled_by(pieces.size, line => strip_at(form, line, pieces[line], stance))
  whole_pleat = List.filled_by(2, line => {
    strip_at(
      form,
      line,
      List.filled_by(sheet.spans.size, row => sheet.facet(Node { row, line })),
      stance,
    )
  })

  corners = strips.flat_map(strip => strip.flat_map(facet => facet.corners))
  var radius = 0.0
  for corner in corners { radius = max(radius, corner.length()) }
  Model { strips, whole_pleat, radius, floor: bounds(corners).0.y, stance }
}

// Every facet of the sheet is here, with what the outline leaves of it, in its own pose.
spec fn Model.is_of(self, form: Form, outline: Outline) -> Bool {
  @strips.size == form.sheet.strips() and every line, strip in @strips {
    strip.size == form.sheet.spans.size and every row, facet in strip {
      identical(facet.flats, cut(form.sheet, Node { row, line }, outline, outline.edge(form.sheet)))
        and is_posed(facet, form.pose(Node { row, line }), @stance)
    }
  }
}

// The direction from the first strip to the last.
pub fn Model.across(self) -> Place { set_down(vec3(0.0, 0.0, 1.0), @stance.is_standing) }

// What's left of the facet that begins at this node. `edge` is the outline's.
fn cut(sheet: Sheet, node: Node, outline: Outline, edge: [Flat]) -> List<Flat> {
  if outline == :rectangle { sheet.facet(node) } else { polygon.overlap(sheet.facet(node), edge) }
}

fn strip_at(form: Form, line: Int, pieces: [List<Flat>], stance: Stance) -> List<Facet> {
  claim result.size == pieces.size
  claim every row, facet in result {
    identical(facet.flats, pieces[row]) and is_posed(facet, form.pose(Node { row, line }), stance)
  }

  List.filled_by(pieces.size, row => Facet(pieces[row], form.pose(Node { row, line }), stance))
}

fn centered(form: Form, pieces: [List<List<Flat>>], is_standing: Bool) -> Stance {
  claim result.is_standing == is_standing

  var places = List<Place>()
  for line, strip in pieces {
    for row, flats in strip {
      pose = form.pose(Node { row, line })
      for flat in flats { places.push(set_down(pose.place(flat), is_standing)) }
    }
  }

  (low, high) = bounds(places)
  Stance { is_standing, center: (low + high) / 2.0 }
}

// A form that stands on end has its profile on the floor.
fn set_down(place: Place, is_standing: Bool) -> Place {
  if is_standing { vec3(place.x, place.z, -place.y) } else { place }
}

fn bounds(places: [Place]) -> (Place, Place) {
  var low = places[0], high = places[0]
  for place in places { (low, high) = (low.min(place), high.max(place)) }
  (low, high)
}

// Two facets that both have a corner at a node have it in the same place in the model, to within a
// thousandth of a millimeter each way.
pub proof fn has_no_tears(
  model: Model,
  form: Form,
  outline: Outline,
  node: Node,
  one: Node,
  other: Node,
) {
  require form.sheet.is_corner(node, one), form.sheet.is_corner(node, other)
  require model.is_of(form, outline)

  spec a = model.strips[one.line][one.row]
  spec b = model.strips[other.line][other.row]
  claim meet_at(a, b, form.sheet.flat(node))

  shows_joins(form, model.stance, node, one, other)
  corners_meet(a, b, form.pose(one), form.pose(other), model.stance, form.sheet.flat(node))
}

spec fn meet_at(a: Facet, b: Facet, flat: Flat) -> Bool {
  opaque

  every i in 0..a.flats.size {
    every j in 0..b.flats.size {
      if identical(a.flats[i], flat) and identical(b.flats[j], flat) {
        are_within(a.corners[i], b.corners[j], 1e-3)
      }
    }
  }
}
