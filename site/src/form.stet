// Folds a sheet, all the way or partway, by giving each facet a pose.
//
// The sheet moves as one linkage. When its pleats have some fraction of their depth, the tangent of
// half of each turn has that same fraction of its value, and no facet has to bend or stretch.
import vectors { Vec2, vec2, vec3 }
import ./pose { Direction, Place, Pose, are_within, is_in_room, mirrors }
import ./sheet { Flat, Node, Sheet, is_in_reach, is_raised, max_pleats, reaches }
import ./spans { Span, cotangent_of }

part proofs/form

const half_turn = 180.0.to_radians()

// How far the sheet is folded, where 0 is flat and 1 is finished.
pub type Progress = F64 where 0.0 <= it <= 1.0

// Where a span of the side view begins, and which way it runs.
data Leg { start: Vec2<F64>, heading: Direction }
  where start.x.abs() <= 7000.0 and start.y.abs() <= 7000.0

// The place that's this far along the leg, and this far to its left.
fn Leg.place(self, along: F64, height: F64) -> Vec2<F64> {
  claim if along == 0.0 and height.abs() <= 21.0 {
    result.x.abs() <= 7100.0 and result.y.abs() <= 7100.0
  }

  vec2(
    @start.x + @heading.x * along - @heading.y * height,
    @start.y + @heading.y * along + @heading.x * height,
  )
}

// `rising` is the slope of a strip that goes from a valley up to a ridge.
pub type Form { pub readonly sheet: Sheet, progress: Progress, legs: List<Leg>, rising: Direction }
  claim @legs.size == @sheet.spans.size
  claim every i in 1..@legs.size {
    follows(@legs[i - 1], @legs[i], @sheet.spans[i - 1], @progress)
  }
  claim (@rising.y * @sheet.strip_mm() - @sheet.depth_mm() * @progress).abs() <= 1e-9

// A leg begins where the last one ends, and is its reflection in the plane of their zigzag.
spec fn follows(leg: Leg, next: Leg, span: Span, progress: Progress) -> Bool {
  opaque

  identical(next.start, leg.place(span.length_mm(), 0.0))
    and mirrors(leg.heading, next.heading, cotangent_of(span.end), progress)
}

pub fn Form.new(take sheet: Sheet, progress: Progress) -> Form {
  claim result.sheet == sheet

  start = sheet.profile.points[0].vector()
  var legs: List<Leg> = [Leg { start, heading: Direction.at(first_heading(sheet, progress)) }]
  for row in 1..sheet.spans.size {
    // This is what joins the facets of one span to those of the next.
    invariant every i in 1..legs.size {
      follows(legs[i - 1], legs[i], sheet.spans[i - 1], progress)
    }

    (leg, span) = (legs[row - 1], sheet.spans[row - 1])
    heading = leg.heading.bent(cotangent_of(span.end), progress)
    legs.push(Leg { start: leg.place(span.length_mm(), 0.0), heading })
  }

  Form {
    rising: Direction.climbing(sheet.depth_mm() * progress, sheet.strip_mm()),
    sheet,
    progress,
    legs,
  }
}

// The pose of the facet that begins at this node.
pub fn Form.pose(self, node: Node) -> Pose {
  require node.row < @sheet.spans.size
  claim never panics

  leg = @legs[node.row]
  slope = if is_raised(node) { @rising.flipped() } else { @rising }

  // The facet's first line passes this place, level with the middle of the row.
  side = leg.place(0.0, @height(node))
  anchor = vec3(side.x, side.y, @across(node.line))
  flat_anchor = vec2(F64(node.line) * @sheet.strip_mm(), @sheet.row_mm(node.row))
  Pose.pinning(flat_anchor, anchor, leg.heading, slope)
}

// How far a line stands off the profile, from this node to the next row.
fn Form.height(self, node: Node) -> F64 {
  claim result.abs() <= 21.0

  half = @sheet.depth_mm() * @progress / 2.0
  if is_raised(node) { half } else { -half }
}

// How far a line is from the middle one.
fn Form.across(self, line: Int) -> F64 {
  require 0 <= line <= 2 * max_pleats
  claim result.abs() <= 7000.0

  (F64(line) - F64(@sheet.pleats)) * @sheet.strip_mm() * @rising.x
}

// Where a line meets each row, as seen from the side.
pub fn Form.side_view(self, line: Int) -> List<Vec2<F64>> {
  List.filled_by(@legs.size + 1, row => {
    facet = Node { row: min(row, @legs.size - 1), line }
    @pose(facet).place(@sheet.flat(Node { row, line })).xy()
  })
}

// The first span's angle. As the form opens it also settles, so that the flat sheet lies level.
fn first_heading(sheet: Sheet, progress: Progress) -> F64 {
  first_span = sheet.profile.points[1].vector() - sheet.profile.points[0].vector()
  drawn = first_span.y.atan2(first_span.x)
  finished = drawn + mean(sheet, turns_so_far(sheet, 1.0))
  level = (finished / half_turn).round() * half_turn
  level + (finished - level) * progress - mean(sheet, turns_so_far(sheet, progress))
}

fn turns_so_far(sheet: Sheet, progress: Progress) -> List<F64> {
  var turns: List<F64> = [0.0]
  for i, span in sheet.spans[1..] {
    turns.push(turns[i] + 2.0 * (progress / cotangent_of(span.start)).atan())
  }

  turns
}

fn mean(sheet: Sheet, angles: [F64]) -> F64 {
  var total = 0.0
  for i, span in sheet.spans { total += angles[i] * span.length_mm() }
  total / sheet.length_mm()
}

// The paper never tears. All the facets that meet at a node put it in the same place, to within a
// ten-thousandth of a millimeter each way, however far the sheet is folded.
pub proof fn stays_joined(form: Form, node: Node, one: Node, other: Node) {
  require form.sheet.is_corner(node, one), form.sheet.is_corner(node, other)
  claim are_within(
    form.pose(one).place(form.sheet.flat(node)),
    form.pose(other).place(form.sheet.flat(node)),
    1e-4,
  )

  lands(form, one, node)
  lands(form, other, node)
  if one.row != other.row { meets(form, node) }
  chains(
    form.pose(one).place(form.sheet.flat(node)),
    node_place(form, one.row, node),
    node_place(form, other.row, node),
    form.pose(other).place(form.sheet.flat(node)),
  )
}
