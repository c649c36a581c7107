// Lays the pleats out on the flat sheet.
//
// The sheet is a grid. Straight *lines* run along it, with a *strip* of paper between each two, and
// a pleat is two strips. *Rows* run across it: one zigzag for each bend, and a straight edge at
// each end. A *facet* is the part of one strip between two rows.
import vectors { Vec2, vec2 }
import ./profile { Profile, max_points }
import ./spans { Depth, Lean, Span, cotangent_of, fit_depth, nm_per_mm, spans_of }

part proofs/sheet

pub const max_pleats = 20
pub const min_spread_mm = 40
pub const max_spread_mm = 300

pub type PleatCount = Int where 1 <= it <= max_pleats

// How far the folded form reaches across its pleats.
pub type SpreadMm = Int where min_spread_mm <= it <= max_spread_mm

// Where a row meets a line.
pub data Node { row: Int, line: Int } where 0 <= row < max_points and 0 <= line <= 2 * max_pleats

// A place on the flat sheet in millimeters, with x across the pleats and y along them.
pub type Flat = Vec2<F64>

pub type Sheet {
  pub readonly profile: Profile,
  pub readonly spans: List<Span>,
  pub readonly depth: Depth,
  pub readonly pleats: PleatCount,
  pub readonly spread_mm: SpreadMm,
}
  claim @spans == spans_of(@profile)
  claim every span in @spans { span.has_room(@depth) }
  claim 1 <= @spans.size < max_points
  claim @spans[0].start == 0 and @spans[@spans.size - 1].end == 0
  claim every i in 1..@spans.size { @spans[i].start == @spans[i - 1].end }

pub fn Sheet.new(
  profile: Profile,
  pleats: PleatCount,
  wanted: Depth,
  spread_mm: SpreadMm,
) -> Sheet {
  // Only the depth gives way, and no more than it has to.
  claim result.profile == profile and result.pleats == pleats and result.spread_mm == spread_mm
  claim result.depth <= wanted
  claim result.depth == wanted or any span in result.spans { is_crowded(span, result.depth + 1) }

  spans = spans_of(profile)
  Sheet { profile, depth: fit_depth(spans, wanted), spans, pleats, spread_mm }
}

pub fn Sheet.strips(self) -> Int { @pleats * 2 }

pub fn Sheet.depth_mm(self) -> F64 {
  claim 0.0 < result <= 40.01

  F64(@depth) / 10.0
}

// Each strip slopes from a ridge down to a valley, so it's wider than its share of the form.
pub fn Sheet.strip_mm(self) -> F64 {
  claim 0.9 <= result <= 160.0

  share = F64(@spread_mm) / F64(@strips())
  (@depth_mm() * @depth_mm() + share * share).sqrt()
}

// How wide it is as it lies flat.
pub fn Sheet.width_mm(self) -> F64 { @strip_mm() * F64(@strips()) }

pub fn Sheet.length_mm(self) -> F64 { @row_mm(@spans.size) }

// How far along the sheet the middle of a row is.
pub fn Sheet.row_mm(self, row: Int) -> F64 { to_mm(@row_middle(row)) }

pub fn Sheet.flat(self, node: Node) -> Flat {
  vec2(F64(node.line) * @strip_mm(), to_mm(@along(node)))
}

// A row's nodes, from one side of the sheet to the other.
pub fn Sheet.row(self, row: Int) -> List<Flat> {
  List.filled_by(@strips() + 1, line => @flat(Node { row, line }))
}

// The corners of the facet that begins at this node.
pub fn Sheet.facet(self, node: Node) -> List<Flat> {
  claim result.size == 4
  claim every corner: Node {
    if @is_corner(corner, node) {
      any flat in result { identical(flat, @flat(corner)) }
    }
  }

  Node { row, line } = node
  [(row, line), (row, line + 1), (row + 1, line + 1), (row + 1, line)].map(((r, l)) => @flat(Node {
    row: r,
    line: l,
  }))
}

// Whether a node is a corner of a facet that's on this sheet.
pub spec fn Sheet.is_corner(self, node: Node, facet: Node) -> Bool {
  facet.row < @spans.size
    and facet.line < @strips()
    and 0 <= node.row - facet.row <= 1
    and 0 <= node.line - facet.line <= 1
}

// Whether a line stands toward the printed face, from this node to the next row. Lines take turns,
// and each bend reverses them all.
pub fn is_raised(node: Node) -> Bool { (node.row + node.line) % 2 == 1 }

fn Sheet.row_middle(self, row: Int) -> Int {
  require 0 <= row <= @spans.size
  claim never panics
  claim 0 <= result <= row * 300_000_000

  @spans[..row].sum(span => span.length)
}

fn Sheet.along(self, node: Node) -> Int {
  require node.row <= @spans.size

  lean = if node.row < @spans.size { @spans[node.row].start } else { 0 }
  reach = @depth * lean
  @row_middle(node.row) + if is_raised(node) { -reach } else { reach }
}

fn to_mm(nm: Int) -> F64 { F64(nm) / F64(nm_per_mm) }

// Whether pleats of this depth would bring a span's two rows within 2 mm of each other. It goes by
// the layout and not by `has_room`, so that a slip there can't flatten the pleats for nothing.
pub spec fn is_crowded(span: Span, depth: Int) -> Bool {
  gap(span, depth, true) < 2_000_000 or gap(span, depth, false) < 2_000_000
}

// How much of a line lies between a span's two rows.
spec fn gap(span: Span, depth: Int, is_line_raised: Bool) -> Int {
  reach = depth * span.start + depth * span.end
  if is_line_raised { span.length + reach } else { span.length - reach }
}

pub proof fn gap_is_as_laid_out(sheet: Sheet, node: Node) {
  require node.row < sheet.spans.size
  claim sheet.along(Node { ..node, row: node.row + 1 }) - sheet.along(node)
    == gap(sheet.spans[node.row], sheet.depth, is_raised(node))
}

// On every line, every row comes at least 2 mm after each earlier one. A row runs straight from one
// line to the next, so no zigzag touches another, or either end of the sheet.
pub proof fn rows_never_cross(sheet: Sheet, earlier: Int, later: Int, line: Int) {
  require 0 <= earlier < later <= sheet.spans.size, 0 <= line <= sheet.strips()
  claim sheet.along(Node { row: earlier, line }) + 2_000_000
    <= sheet.along(Node { row: later, line })

  gap_is_as_laid_out(sheet, Node { row: later - 1, line })
  if earlier < later - 1 { rows_never_cross(sheet, earlier, later - 1, line) }
}
