// The steps of `stays_joined`. Each facet puts a node where its span's leg has it (`lands`), and
// the legs on either side of a zigzag agree (`meets`). The smaller lemmas do the arithmetic for
// those two on plain numbers, where the prover can follow the rounding.
part of form

// Where the leg of this row has a node of its own row, or of the next.
spec fn node_place(form: Form, row: Int, node: Node) -> Place {
  along = form.sheet.flat(node).y - form.sheet.row_mm(row)
  side = form.legs[row].place(along, form.height(Node { row, line: node.line }))
  vec3(side.x, side.y, form.across(node.line))
}

// A facet's corners land where its leg has them, so the facets of one span agree.
proof fn lands(form: Form, facet: Node, node: Node) {
  require form.sheet.is_corner(node, facet)
  claim are_within(
    form.pose(facet).place(form.sheet.flat(node)),
    node_place(form, facet.row, node),
    1e-5,
  )
  claim is_in_room(node_place(form, facet.row, node))

  is_in_reach(form.sheet, facet)
  is_in_reach(form.sheet, node)
  slope = if is_raised(facet) { form.rising.flipped() } else { form.rising }
  strip = form.sheet.strip_mm()
  from = vec2(F64(facet.line) * strip, form.sheet.row_mm(facet.row))
  climbs(form, facet, node.line, slope)
  pinned(
    form.legs[facet.row],
    slope,
    from,
    form.sheet.flat(node),
    vec2(form.across(facet.line), form.height(facet)),
    vec2(form.across(node.line), form.height(Node { row: facet.row, line: node.line })),
  )
}

// A strip's slope takes it from its first line to its second.
proof fn climbs(form: Form, facet: Node, line: Int, slope: Direction) {
  require 0 <= line - facet.line <= 1, line <= 40
  require identical(slope, if is_raised(facet) { form.rising.flipped() } else { form.rising })

  spec strip = form.sheet.strip_mm()
  spec run = F64(line) * strip - F64(facet.line) * strip
  spec there = Node { row: facet.row, line }
  claim (slope.y * run - (form.height(there) - form.height(facet))).abs() <= 1e-7
  claim (slope.x * run - (form.across(line) - form.across(facet.line))).abs() <= 1e-7

  if line != facet.line {
    spec depth = form.sheet.depth_mm() * form.progress
    prove 0.0 <= depth <= 41.0
    crosses(form.rising, slope, is_raised(facet), strip, depth, facet.line, form.sheet.pleats)
  } else {
    stays_put(slope, F64(line) * strip, form.height(facet), form.across(line))
  }
}

proof fn stays_put(slope: Direction, x: F64, height: F64, across: F64) {
  require x.abs() <= 7000.0, height.abs() <= 21.0, across.abs() <= 7000.0
  claim (slope.y * (x - x) - (height - height)).abs() <= 1e-7
  claim (slope.x * (x - x) - (across - across)).abs() <= 1e-7
}

proof fn crosses(
  rising: Direction,
  slope: Direction,
  falls: Bool,
  strip: F64,
  depth: F64,
  line: Int,
  pleats: Int,
) {
  require 0 <= line < 40, 1 <= pleats <= 20, 0.9 <= strip <= 160.0, 0.0 <= depth <= 41.0
  require (rising.y * strip - depth).abs() <= 1e-9
  require identical(slope, if falls { rising.flipped() } else { rising })

  spec run = F64(line + 1) * strip - F64(line) * strip
  spec half = depth / 2.0
  spec rise = if falls { -half - half } else { half - -half }
  claim (slope.y * run - rise).abs() <= 1e-7
  claim (
    slope.x * run - (
      (F64(line + 1) - F64(pleats)) * strip * rising.x
        - (F64(line) - F64(pleats)) * strip * rising.x
    )
  ).abs() <= 1e-7

  prove (run - strip).abs() <= 1e-10
  prove ((slope.x - rising.x) * strip).abs() <= 1e-9
  if falls { prove ((slope.y + rising.y) * strip).abs() <= 1e-9 }
}

// `start` and `end` are where two points of a facet should be, across the form and off the leg.
proof fn pinned(
  leg: Leg,
  slope: Direction,
  from: Flat,
  to: Flat,
  start: Vec2<F64>,
  end: Vec2<F64>,
) {
  require from.x.abs() <= 6401.0, from.y.abs() <= 5701.0, to.x.abs() <= 6401.0, to.y.abs() <= 7000.0
  require start.x.abs() <= 7000.0, start.y.abs() <= 21.0, end.x.abs() <= 7000.0, end.y.abs() <= 21.0
  require (slope.y * (to.x - from.x) - (end.y - start.y)).abs() <= 1e-7
  require (slope.x * (to.x - from.x) - (end.x - start.x)).abs() <= 1e-7

  spec anchor = leg.place(0.0, start.y)
  spec side = leg.place(to.y - from.y, end.y)
  claim are_within(
    Pose.pinning(from, vec3(anchor.x, anchor.y, start.x), leg.heading, slope).place(to),
    vec3(side.x, side.y, end.x),
    1e-5,
  )
  claim is_in_room(vec3(side.x, side.y, end.x))

  place = vec3(anchor.x, anchor.y, start.x)
  shifts(from, place, leg.heading, slope, to)
  stays_small(slope.y * (to.x - from.x) - (end.y - start.y), leg.heading)
  moved = carried(place, leg.heading, slope, to - from)
  prove (moved.x - side.x).abs() <= 1e-6
  prove (moved.y - side.y).abs() <= 1e-6
  prove (moved.z - end.x).abs() <= 1e-6
  joins(Pose.pinning(from, place, leg.heading, slope).place(to), moved, vec3(side.x, side.y, end.x))
}

// Where this step on the sheet leads, from a place on a facet.
spec fn carried(place: Place, heading: Direction, slope: Direction, step: Flat) -> Place {
  rise = slope.y * step.x
  vec3(
    place.x + heading.x * step.y - heading.y * rise,
    place.y + heading.y * step.y + heading.x * rise,
    place.z + slope.x * step.x,
  )
}

proof fn shifts(from: Flat, place: Place, heading: Direction, slope: Direction, to: Flat) {
  require from.x.abs() <= 6401.0, from.y.abs() <= 5701.0, to.x.abs() <= 6401.0, to.y.abs() <= 7000.0
  require place.x.abs() <= 7100.0, place.y.abs() <= 7100.0, place.z.abs() <= 7100.0

  spec moved = carried(place, heading, slope, to - from)
  claim are_within(Pose.pinning(from, place, heading, slope).place(to), moved, 1e-6)
  claim is_in_room(moved)
}

proof fn joins(a: Place, b: Place, c: Place) {
  require is_in_room(b), are_within(a, b, 1e-6), are_within(b, c, 1e-6)
  claim are_within(a, c, 1e-5)
}

// The two legs beside a zigzag agree on where its nodes are.
proof fn meets(form: Form, node: Node) {
  require 0 < node.row < form.sheet.spans.size, node.line <= form.sheet.strips()
  claim are_within(node_place(form, node.row - 1, node), node_place(form, node.row, node), 1e-5)

  before = Node { row: node.row - 1, line: node.line }
  prove is_raised(before) != is_raised(node)
  is_in_reach(form.sheet, before)
  is_in_reach(form.sheet, node)
  reaches(form.sheet, node)
  half = if is_raised(node) { -form.sheet.depth_mm() / 2.0 } else { form.sheet.depth_mm() / 2.0 }
  prove half.abs() <= 20.1
  prove follows(
    form.legs[before.row],
    form.legs[node.row],
    form.sheet.spans[before.row],
    form.progress,
  )
  prove (form.height(before) - half * form.progress).abs() <= 1e-7
  prove (form.height(node) + half * form.progress).abs() <= 1e-7
  (y, span) = (form.sheet.flat(node).y, form.sheet.spans[before.row])
  (last_middle, middle) = (form.sheet.row_mm(before.row), form.sheet.row_mm(node.row))
  adds_up(y, last_middle, middle, span, half)
  reflected(
    form.legs[before.row],
    form.legs[node.row],
    span,
    form.progress,
    half,
    vec2(y - last_middle, form.height(before)),
    vec2(y - middle, form.height(node)),
  )
}

// A node is as far past the last row's middle as the span is long, plus its zigzag's reach.
proof fn adds_up(y: F64, last_middle: F64, middle: F64, span: Span, half: F64) {
  require y.abs() <= 7000.0,
    0.0 <= last_middle <= 5701.0,
    0.0 <= middle <= 5701.0,
    half.abs() <= 20.1
  require (middle - last_middle - span.length_mm()).abs() <= 1e-8
  require (y - middle - half * cotangent_of(span.end)).abs() <= 1e-8
  claim (y - last_middle - span.length_mm() - half * cotangent_of(span.end)).abs() <= 1e-7
  claim (y - last_middle).abs() <= 13_000.0 and (y - middle).abs() <= 13_000.0
}

// `end` and `start` are one node, measured along and off each of the two legs.
proof fn reflected(
  leg: Leg,
  next: Leg,
  span: Span,
  progress: Progress,
  half: F64,
  end: Vec2<F64>,
  start: Vec2<F64>,
) {
  spec run = cotangent_of(span.end)

  require follows(leg, next, span, progress), half.abs() <= 20.1
  require end.x.abs() <= 13_000.0,
    start.x.abs() <= 13_000.0,
    end.y.abs() <= 21.0,
    start.y.abs() <= 21.0
  require (end.x - span.length_mm() - half * run).abs() <= 1e-7,
    (start.x - half * run).abs() <= 1e-7
  require (end.y - half * progress).abs() <= 1e-7, (start.y + half * progress).abs() <= 1e-7

  claim (leg.place(end.x, end.y).x - next.place(start.x, start.y).x).abs() <= 1e-5
  claim (leg.place(end.x, end.y).y - next.place(start.x, start.y).y).abs() <= 1e-5

  (reach, height) = (half * run, half * progress)
  prove reach.abs() <= 1300.0 and height.abs() <= 21.0
  prove (end.x - (span.length_mm() + reach)).abs() <= 2e-7 and (start.y - -height).abs() <= 2e-7
  mirrored(leg, next, span, progress, half)
  hardly_moves(leg, end, span.length_mm() + reach, height)
  hardly_moves(next, start, reach, -height)
  (a, b) = (leg.place(end.x, end.y), leg.place(span.length_mm() + reach, height))
  (c, d) = (next.place(reach, -height), next.place(start.x, start.y))
  links(a.x, b.x, c.x, d.x)
  links(a.y, b.y, c.y, d.y)
}

// The same, for a node that's exactly where it should be.
proof fn mirrored(leg: Leg, next: Leg, span: Span, progress: Progress, half: F64) {
  require follows(leg, next, span, progress), half.abs() <= 20.1

  spec run = cotangent_of(span.end)
  spec end = leg.place(span.length_mm() + half * run, half * progress)
  spec start = next.place(half * run, -(half * progress))
  claim (end.x - start.x).abs() <= 1e-6
  claim (end.y - start.y).abs() <= 1e-6

  (a, b) = (leg.heading, next.heading)
  prove (((a.x * run - a.y * progress) - (b.x * run + b.y * progress)) * half).abs() <= 3e-7
  prove (((a.y * run + a.x * progress) - (b.y * run - b.x * progress)) * half).abs() <= 3e-7
}

proof fn hardly_moves(leg: Leg, found: Vec2<F64>, along: F64, height: F64) {
  require found.x.abs() <= 13_000.0,
    found.y.abs() <= 21.0,
    along.abs() <= 2000.0,
    height.abs() <= 21.0
  require (found.x - along).abs() <= 2e-7, (found.y - height).abs() <= 2e-7

  spec exact = leg.place(along, height)
  claim (leg.place(found.x, found.y).x - exact.x).abs() <= 1e-6
  claim (leg.place(found.x, found.y).y - exact.y).abs() <= 1e-6
  claim exact.x.abs() <= 1e4 and exact.y.abs() <= 1e4

  stays_small(found.x - along, leg.heading)
  stays_small(found.y - height, leg.heading)
}

proof fn links(a: F64, b: F64, c: F64, d: F64) {
  require b.abs() <= 1e4, c.abs() <= 1e4
  require (a - b).abs() <= 1e-6, (b - c).abs() <= 1e-6, (d - c).abs() <= 1e-6
  claim (a - d).abs() <= 1e-5
}

proof fn stays_small(error: F64, heading: Direction) {
  require error.abs() <= 2e-7
  claim (error * heading.x).abs() <= 2.1e-7 and (error * heading.y).abs() <= 2.1e-7
}

proof fn chains(a: Place, b: Place, c: Place, d: Place) {
  require is_in_room(b), is_in_room(c), are_within(a, b, 1e-5), are_within(d, c, 1e-5)
  require identical(b, c) or are_within(b, c, 1e-5) or are_within(c, b, 1e-5)
  claim are_within(a, d, 1e-4)
}
