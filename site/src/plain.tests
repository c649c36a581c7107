// A plain model of the folded paper, to check the page against. It shares no arithmetic with the
// page, and works the other way round: it builds the form from the profile, and measures that to
// get the sheet.
import vectors { Vec2, Vec3, vec2, vec3 }
import ./profile { Profile }
import ./sheet { Sheet }

pub data Plain { points: List<Vec2<F64>>, pleats: Int, depth: F64, spread: F64 }

pub fn Plain.new(profile: Profile, pleats: Int, depth_mm: F64, spread_mm: Int) -> Plain {
  points = profile.points.map(point => vec2(F64(point.x), F64(point.y)))
  Plain { points, pleats, depth: depth_mm, spread: F64(spread_mm) }
}

// It takes only the numbers that the sheet was made from, and nothing of its layout.
pub fn Plain.of(sheet: Sheet) -> Plain {
  Plain(sheet.profile, sheet.pleats, F64(sheet.depth) / 10.0, sheet.spread_mm)
}

// Its two ends.
type Segment = List<Vec2<F64>>

fn Plain.spans(self) -> Int { @points.size - 1 }

fn Plain.forward(self, span: Int) -> Vec2<F64> {
  (@points[span + 1] - @points[span]).normalize_or_zero()
}

// Lines take turns to stand on the profile's left, which is the printed side, and swap at each
// bend.
fn is_left(span: Int, line: Int) -> Bool { (span + line) % 2 == 1 }

fn Plain.offset(self, span: Int, line: Int) -> Vec2<F64> {
  left = vec2(-@forward(span).y, @forward(span).x) * @depth / 2.0
  if is_left(span, line) { left } else { -left }
}

// Seen from the side, a line turns where its parts beside two spans cross.
fn Plain.corner(self, row: Int, line: Int) -> Vec2<F64> {
  if row == 0 { return @points[0] + @offset(0, line) }
  before = @points[row] + @offset(row - 1, line)
  if row == @spans() { return before }

  after = @points[row] + @offset(row, line)
  (incoming, outgoing) = (@forward(row - 1), @forward(row))
  before + incoming * ((after - before).cross(outgoing) / incoming.cross(outgoing))
}

fn Plain.place(self, row: Int, line: Int) -> Vec3<F64> {
  Vec3.of(@corner(row, line), @spread * F64(line) / F64(2 * @pleats))
}

// How much of a line runs beside a span. It's negative if the span's zigzags have crossed.
fn Plain.run(self, span: Int, line: Int) -> F64 {
  (@corner(span + 1, line) - @corner(span, line)).dot(@forward(span))
}

pub fn Plain.narrowest_gap(self) -> F64 {
  List.filled_by(@spans(), span => min(@run(span, 0), @run(span, 1))).min() else panic("no spans")
}

fn Plain.flat(self, row: Int, line: Int) -> Vec2<F64> {
  strip = (@place(0, 1) - @place(0, 0)).length()
  vec2(strip * F64(line), List.filled_by(row, span => @run(span, line)).sum())
}

pub fn Plain.edge(self) -> List<Vec2<F64>> {
  (rows, lines) = (@spans(), 2 * @pleats)
  [@flat(0, 0), @flat(0, lines), @flat(rows, lines), @flat(rows, 0)]
}

// The ridges, and then the valleys.
pub fn Plain.creases(self) -> (List<Segment>, List<Segment>) {
  var ridges = List<Segment>(), valleys = List<Segment>()
  for span in 0..@spans() {
    for line in 1..2 * @pleats {
      segment: Segment = [@flat(span, line), @flat(span + 1, line)]
      if is_left(span, line) { ridges.push(segment) } else { valleys.push(segment) }
    }
  }

  for bend in 1..@spans() {
    turns_right = @forward(bend - 1).cross(@forward(bend)) < 0.0
    for line in 0..2 * @pleats {
      segment: Segment = [@flat(bend, line), @flat(bend, line + 1)]
      if turns_right { ridges.push(segment) } else { valleys.push(segment) }
    }
  }

  (ridges, valleys)
}

// Each facet as it's seen from 60° round and 20° up, in millimeters with y going down.
pub fn Plain.picture(self) -> List<List<Vec2<F64>>> {
  (around, above) = (60.0.to_radians(), 20.0.to_radians())
  var facets = List<List<Vec2<F64>>>()
  for row in 0..@spans() {
    for line in 0..2 * @pleats {
      facets.push([(0, 0), (0, 1), (1, 1), (1, 0)].map(((down, over)) => {
        Vec3 { x, y, z } = @place(row + down, line + over)
        near = x * around.sin() + z * around.cos()
        vec2(x * around.cos() - z * around.sin(), near * above.sin() - y * above.cos())
      }))
    }
  }

  facets
}

// The shortest way from a zigzag to the next, out of every piece of one and every piece of the
// other.
pub fn Plain.distance_after(self, bend: Int) -> F64 {
  var least = 1e9
  for (one, other) in [(bend, bend + 1), (bend + 1, bend)] {
    tips = List.filled_by(2 * @pleats + 1, line => @flat(one, line))
    pieces = List.filled_by(2 * @pleats + 1, line => @flat(other, line))
    for tip in tips {
      for i, end in pieces {
        least = min(least, (tip - end).length())
        if i == 0 { continue }
        (start, way) = (pieces[i - 1], (end - pieces[i - 1]).normalize_or_zero())
        is_beside = way.dot(tip - start) > 0.0 and way.dot(tip - end) < 0.0
        if is_beside { least = min(least, way.cross(tip - start).abs()) }
      }
    }
  }

  least
}

// The greatest distance between the two ends of any one line.
pub fn Plain.distance_between_ends(self) -> F64 {
  List.filled_by(2 * @pleats + 1, line => (@place(@spans(), line) - @place(0, line)).length()).max()
    else panic("no lines")
}

// The size of the box around every corner of the form.
pub fn Plain.outside(self) -> Vec3<F64> {
  var low = @place(0, 0), high = @place(0, 0)
  for row in 0..=@spans() {
    for line in 0..=2 * @pleats {
      (low, high) = (low.min(@place(row, line)), high.max(@place(row, line)))
    }
  }

  high - low
}

// A spot on a facet, where x is its share of the way across the strip, and y of the way along.
pub type Spot = Vec2<F64>

// Where a spot is as seen from the side, on a span's facet in the strip that starts at this line.
fn Plain.seen(self, span: Int, line: Int, spot: Spot) -> Vec2<F64> {
  start = @corner(span, line).mix(@corner(span, line + 1), spot.x)
  start.mix(@corner(span + 1, line).mix(@corner(span + 1, line + 1), spot.x), spot.y)
}

fn Plain.on_sheet(self, span: Int, line: Int, spot: Spot) -> Vec2<F64> {
  start = @flat(span, line).mix(@flat(span, line + 1), spot.x)
  start.mix(@flat(span + 1, line).mix(@flat(span + 1, line + 1), spot.x), spot.y)
}

// Where a thread that's drawn between two spots on each facet of a strip goes through another
// facet. Each crossing is given as its two places on the sheet.
pub fn Plain.crossings(self, line: Int, from: Spot, to: Spot) -> List<List<Vec2<F64>>> {
  var found = List<List<Vec2<F64>>>()
  for span in 0..@spans() {
    for other in 0..@spans() {
      if (span - other).abs() < 2 { continue }
      heights = [from, to].map(
        spot => @forward(other).cross(@seen(span, line, spot) - @seen(other, line, spot))
      )
      if heights[0] * heights[1] >= 0.0 { continue }
      spot = from.mix(to, heights[0] / (heights[0] - heights[1]))
      (start, end) = (@seen(other, line, vec2(spot.x, 0.0)), @seen(other, line, vec2(spot.x, 1.0)))
      along = (@seen(span, line, spot) - start).dot(end - start) / (end - start).length_squared()
      if 0.0 <= along <= 1.0 {
        found.push([@on_sheet(span, line, spot), @on_sheet(other, line, vec2(spot.x, along))])
      }
    }
  }

  found
}

// The same, with its last span moved this far to its left.
pub fn Plain.with_end_lifted(self, mm: F64) -> Plain {
  forward = @forward(@spans() - 1)
  var points = @points
  for edit point in points[@spans() - 1..] { point += vec2(-forward.y, forward.x) * mm }
  Plain { ..self, points }
}

// What's drawn of some lines on real paper, when each stops short of any place where four end, by
// 2 mm or a third of its length, whichever is less.
pub fn with_gaps(lines: [Segment]) -> List<Segment> {
  ends = lines.flat_map(line => line)
  lines.map(line => {
    meets = line.map(end => ends.count(other => (other - end).length() < 1e-9) == 4)
    (length, way) = ((line[1] - line[0]).length(), (line[1] - line[0]).normalize_or_zero())
    gap = min(2.0, length / 3.0)
    [
      if meets[0] { line[0] + way * gap } else { line[0] },
      if meets[1] { line[1] - way * gap } else { line[1] },
    ]
  })
}
