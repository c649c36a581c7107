// Looks for a place where the folded paper would have to pass through itself.
//
// The strips lie side by side between parallel planes, and each is its neighbor's mirror image. So
// it's enough to compare the facets of one strip, in pairs. It has to be a middle one, since an
// outline leaves the most of those.
import vectors { vec2 }
import ./form { Form }
import ./outline { Outline }
import ./polygon { Corner }
import ./pose { Pose }
import ./sheet { Flat, Node, Sheet }

// Paper that only meets, as the ends of a ring do, isn't a clash.
const touch_mm = 0.2

// What's left of a facet or a crease, apart from what's within `touch_mm` of the sheet's ends or
// the strip's sides.
data Piece { flats: List<Flat>, pose: Pose }

// Returns a place in the side view.
pub fn find_clash(form: Form, outline: Outline) -> Corner? {
  (sheet, line) = (form.sheet, form.sheet.pleats)
  edge = outline.edge(sheet)
  pieces = List.filled_by(sheet.spans.size, row => facet_at(form, edge, row))
  ends = ends_of(form, edge, pieces)
  var clashes = List<(Flat, Pose)>()
  for i in 2..pieces.size {
    for j in 0..i - 1 {
      if only_touch(ends, rank_of(j), rank_of(pieces.size - 1 - i)) { continue }
      flat = meeting(pieces[i], pieces[j]) else continue
      clashes.push((flat, pieces[j].pose))
    }
  }

  // The middle of the strip follows the profile, so a clash there is one that she can see.
  middle = (F64(line) + 0.5) * sheet.strip_mm()
  (flat, pose) = try clashes.min_by(clash => (clash.0.x - middle).abs())
  pose.place(flat).xy()
}

fn facet_at(form: Form, edge: [Flat], row: Int) -> Piece {
  node = Node { row, line: form.sheet.pleats }
  trimmed(form, edge, node, form.sheet.facet(node))
}

// The crease at which that facet begins.
fn crease_at(form: Form, edge: [Flat], row: Int) -> Piece {
  node = Node { row, line: form.sheet.pleats }
  trimmed(form, edge, node, form.sheet.row(row)[node.line..node.line + 2])
}

fn trimmed(form: Form, edge: [Flat], node: Node, whole: [Flat]) -> Piece {
  flats = polygon.overlap(polygon.overlap(whole, inner_part(form.sheet, node.line)), edge)
  Piece { flats, pose: form.pose(node) }
}

fn inner_part(sheet: Sheet, line: Int) -> List<Flat> {
  low = vec2(F64(line) * sheet.strip_mm(), 0.0) + touch_mm
  high = vec2(F64(line + 1) * sheet.strip_mm(), sheet.length_mm()) - touch_mm
  [low, vec2(high.x, low.y), high, vec2(low.x, high.y)]
}

// The sheet's first and last facets may lie flat on each other, if one can be laid over the other.
// Their heights can't tell which is on top, since rounding decides those.
type Ends =
  // They aren't in one plane, or the facet before the last lies in it too.
  | not_stacked
  // The paper leaves their plane by one side and comes back from the other.
  | on_opposite_sides
  // It leaves and comes back on the same side, and one end can be laid outside the other.
  | one_outside
  // Each end runs past the other's bend, so each would have to lie outside the other.
  | locked

fn ends_of(form: Form, edge: [Flat], pieces: [Piece]) -> Ends {
  last = pieces.size - 1
  if last < 2 { return :not_stacked }
  (start, after_start, before_end, end) = (pieces[0], pieces[1], pieces[last - 1], pieces[last])
  if not end.is_level_with(start) or before_end.is_level_with(start) { return :not_stacked }
  if after_start.heads_left_of(start) == before_end.heads_left_of(start) {
    return :on_opposite_sides
  }

  is_locked = end.covers(crease_at(form, edge, 1)) and start.covers(crease_at(form, edge, last))
  if is_locked { :locked } else { :one_outside }
}

// Where a facet comes, counting from one end of the sheet.
type Rank = end | next | inner

table rank_of(rows_from_end: Int) -> Rank {
  0    => :end
  1    => :next
  else => :inner
}

// Whether a facet near the start and one near the other end only touch, wherever they meet. A next
// facet just reaches the ends' plane, at its bend. Locked ends are reported where they overlap.
table only_touch(ends: Ends, near_start: Rank, near_end: Rank) -> Bool {
  :not_stacked                       | _     | _     => false
  _                                  | :end  | :next => true
  _                                  | :next | :end  => true
  :on_opposite_sides or :one_outside | :end  | :end  => true
  :on_opposite_sides                 | :next | :next => true
  _                                  | _     | _     => false
}

fn Piece.is_level_with(self, other: Piece) -> Bool {
  @flats.size >= 3 and are_level(@seen_from(other))
}

fn Piece.heads_left_of(self, other: Piece) -> Bool { other.heading().cross(@heading()) > 0.0 }

// Whether it has paper at any part of a crease that's level with it.
fn Piece.covers(self, crease: Piece) -> Bool {
  @flats.size >= 3
    and not polygon.overlap(crease.seen_from(self).map(corner => corner.over), @flats).is_empty()
}

// Returns the middle of the part of `other` that `one` runs into.
fn meeting(one: Piece, other: Piece) -> Flat? {
  if one.flats.size < 3 or other.flats.size < 3 { return none }
  corners = one.seen_from(other)

  // Paper that lies flat on paper could go on to leave by the far side, without any one facet
  // crossing another.
  level = if are_level(corners) { corners.map(corner => corner.over) } else { where_level(corners) }
  shared = polygon.overlap(level, other.flats)
  if shared.is_empty() { return none }
  (low, high) = polygon.bounds(shared)
  (low + high) / 2.0
}

// A place as a facet sees it: the point of the sheet that it's over, and how far over it is in the
// side view.
data Sighting { over: Flat, height: F64 }

fn Piece.seen_from(self, viewer: Piece) -> List<Sighting> {
  heading = viewer.heading()
  @flats.map(flat => {
    away = (@pose.place(flat) - viewer.pose.place(vec2(flat.x, 0.0))).xy()
    Sighting { over: vec2(flat.x, heading.dot(away)), height: heading.cross(away) }
  })
}

fn Piece.heading(self) -> Corner { vec2(@pose.heading.x, @pose.heading.y) }

fn are_level(corners: [Sighting]) -> Bool { corners.all(corner => corner.height.abs() < touch_mm) }

// The points where a facet's sides go from over the viewer to under it, or back.
fn where_level(corners: [Sighting]) -> List<Flat> {
  var found = List<Flat>()
  for i, here in corners {
    there = corners[(i + 1) % corners.size]
    if (here.height < 0.0) != (there.height < 0.0) {
      found.push(here.over.mix(there.over, here.height / (here.height - there.height)))
    }
  }

  found
}
