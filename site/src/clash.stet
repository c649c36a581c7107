// Looks for a place where the folded paper would have to pass through itself.
//
// The strips lie side by side between parallel planes, and each is its neighbor's mirror image. So
// it's enough to compare the facets of one strip, in pairs. It has to be a middle one, since an
// outline leaves the most of those.
import vectors { vec2 }
import ./form { Form }
import ./outline { Outline }
import ./polygon { Corner }
import ./pose { Pose }
import ./sheet { Flat, Node, Sheet }

// Paper that only meets, as the ends of a ring do, isn't a clash.
const touch_mm = 0.2

// What's left of a facet, apart from what's within `touch_mm` of the sheet's ends or the strip's
// sides.
data Piece { flats: List<Flat>, pose: Pose }

// Returns a place in the side view.
pub fn find_clash(form: Form, outline: Outline) -> Corner? {
  (sheet, line) = (form.sheet, form.sheet.pleats)
  (inner, edge) = (inner_part(sheet, line), outline.edge(sheet))
  pieces = List.filled_by(sheet.spans.size, row => {
    node = Node { row, line }
    flats = polygon.overlap(polygon.overlap(sheet.facet(node), inner), edge)
    Piece { flats, pose: form.pose(node) }
  })

  var clashes = List<(Flat, Pose)>()
  for i in 2..pieces.size {
    for j in 0..i - 1 {
      is_seam = j == 0 and i == pieces.size - 1
      flat = meeting(pieces[i], pieces[j], is_seam) else continue
      clashes.push((flat, pieces[j].pose))
    }
  }

  // The middle of the strip follows the profile, so a clash there is one that she can see.
  middle = (F64(line) + 0.5) * sheet.strip_mm()
  (flat, pose) = try clashes.min_by(clash => (clash.0.x - middle).abs())
  pose.place(flat).xy()
}

fn inner_part(sheet: Sheet, line: Int) -> List<Flat> {
  low = vec2(F64(line) * sheet.strip_mm(), 0.0) + touch_mm
  high = vec2(F64(line + 1) * sheet.strip_mm(), sheet.length_mm()) - touch_mm
  [low, vec2(high.x, low.y), high, vec2(low.x, high.y)]
}

// Returns the middle of the part of `other` that `one` runs into.
fn meeting(one: Piece, other: Piece, is_seam: Bool) -> Flat? {
  if one.flats.size < 3 or other.flats.size < 3 { return none }
  corners = one.flats.map(flat => seen_from(other.pose, one.pose, flat))

  // A ring's ends may lie flat on each other. Other paper that does so could go on to leave by the
  // far side, without any one facet crossing another.
  lies_flat = corners.all(corner => corner.height.abs() < touch_mm)
  if lies_flat and is_seam { return none }

  level = if lies_flat { corners.map(corner => corner.over) } else { where_level(corners) }
  shared = polygon.overlap(level, other.flats)
  var low = try shared.first(), high = low
  for flat in shared { (low, high) = (low.min(flat), high.max(flat)) }
  (low + high) / 2.0
}

// A place as a facet sees it: the point of the sheet that it's over, and how far over it is in the
// side view.
data Sighting { over: Flat, height: F64 }

fn seen_from(viewer: Pose, pose: Pose, flat: Flat) -> Sighting {
  heading = vec2(viewer.heading.x, viewer.heading.y)
  away = (pose.place(flat) - viewer.place(vec2(flat.x, 0.0))).xy()
  Sighting { over: vec2(flat.x, heading.dot(away)), height: heading.cross(away) }
}

// The points where a facet's sides go from over the viewer to under it, or back.
fn where_level(corners: [Sighting]) -> List<Flat> {
  var found = List<Flat>()
  for i, here in corners {
    there = corners[(i + 1) % corners.size]
    if (here.height < 0.0) != (there.height < 0.0) {
      found.push(here.over.mix(there.over, here.height / (here.height - there.height)))
    }
  }

  found
}
