// Folds a sheet, all the way or partway, by giving each facet a pose.
//
// The sheet moves as one linkage. When its pleats have some fraction of their depth, the tangent of
// half of each turn has that same fraction of its value, and no facet has to bend or stretch.
import vectors { Vec2, vec2, vec3 }
import ./pose { Direction, Place, Pose }
import ./sheet { Node, Sheet, is_raised }
import ./spans

const half_turn = 180.0.to_radians()

// How far the sheet is folded, where 0 is flat and 1 is finished.
pub type Progress = F64 where 0.0 <= it <= 1.0

// Where a span of the side view begins, and which way it runs.
data Leg { start: Vec2<F64>, heading: Direction }

pub type Form { pub readonly sheet: Sheet, legs: List<Leg>, depth_mm: F64 }

pub fn Form.new(take sheet: Sheet, progress: Progress) -> Form {
  claim result.sheet == sheet

  (first, second) = (sheet.profile.points[0], sheet.profile.points[1])
  first_heading = F64(second.y - first.y).atan2(F64(second.x - first.x))

  var legs = List<Leg>(), start = vec2(F64(first.x), F64(first.y))
  for row, angle in headings(sheet, first_heading, progress) {
    heading = Direction.at(angle)
    legs.push(Leg { start, heading })
    start += vec2(heading.x, heading.y) * sheet.spans[row].length_mm()
  }

  Form { depth_mm: sheet.depth_mm() * progress, sheet, legs }
}

// The pose of the facet that begins at this node.
pub fn Form.pose(self, node: Node) -> Pose {
  Leg { start, heading } = @legs[node.row]
  strip = @sheet.strip_mm()
  height = if is_raised(node) { @depth_mm / 2.0 } else { -@depth_mm / 2.0 }
  slope = Direction.at((-2.0 * height / strip).asin())

  // The facet's first line passes this place, level with the middle of the row.
  anchor = vec3(
    start.x - heading.y * height,
    start.y + heading.x * height,
    (F64(node.line) - F64(@sheet.pleats)) * strip * slope.x,
  )

  unshifted = Pose { origin: Place.zero(), heading, slope }
  flat_anchor = vec2(F64(node.line) * strip, @sheet.row_mm(node.row))
  Pose { origin: anchor - unshifted.place(flat_anchor), heading, slope }
}

// Where a line meets each row, as seen from the side.
pub fn Form.side_view(self, line: Int) -> List<Vec2<F64>> {
  List.filled_by(@legs.size + 1, row => {
    facet = Node { row: min(row, @legs.size - 1), line }
    @pose(facet).place(@sheet.flat(Node { row, line })).xy()
  })
}

// Each span's angle. As the form opens it also settles, so that the flat sheet lies level.
fn headings(sheet: Sheet, first_heading: F64, progress: Progress) -> List<F64> {
  finished = first_heading + mean(sheet, turns_so_far(sheet, 1.0))
  level = (finished / half_turn).round() * half_turn
  turns = turns_so_far(sheet, progress)
  offset = level + (finished - level) * progress - mean(sheet, turns)
  turns.map(turn => turn + offset)
}

fn turns_so_far(sheet: Sheet, progress: Progress) -> List<F64> {
  var turns: List<F64> = [0.0]
  for i, span in sheet.spans[1..] {
    turns.push(turns[i] + 2.0 * (progress / spans.cotangent_of(span.start)).atan())
  }

  turns
}

fn mean(sheet: Sheet, angles: [F64]) -> F64 {
  var total = 0.0
  for i, span in sheet.spans { total += angles[i] * span.length_mm() }
  total / sheet.length_mm()
}
