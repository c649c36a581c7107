// What the proofs about folding need to know of the layout, in millimeters.
part of sheet

pub proof fn is_in_reach(sheet: Sheet, node: Node) {
  require node.row <= sheet.spans.size
  claim 0.0 <= sheet.row_mm(node.row) <= 5701.0
  claim 0.0 <= sheet.flat(node).x <= 6401.0 and sheet.flat(node).y.abs() <= 7000.0

  prove sheet.along(node).abs() <= 6_950_000_000
}

// A node is off the middle of its row by half the depth, times the cotangent of half the turn.
pub proof fn reaches(sheet: Sheet, node: Node) {
  require 0 < node.row < sheet.spans.size

  spec span = sheet.spans[node.row - 1]
  spec half = if is_raised(node) { -sheet.depth_mm() / 2.0 } else { sheet.depth_mm() / 2.0 }
  claim (sheet.flat(node).y - sheet.row_mm(node.row) - half * cotangent_of(span.end)).abs() <= 1e-8
  claim (sheet.row_mm(node.row) - sheet.row_mm(node.row - 1) - span.length_mm()).abs() <= 1e-8

  prove sheet.row_middle(node.row) == sheet.row_middle(node.row - 1) + span.length
  prove sheet.spans[node.row].start == span.end
  converts(sheet.row_middle(node.row), sheet.depth, span.end)
}

proof fn converts(middle: Int, depth: Depth, lean: Lean) {
  require 0 <= middle <= 5_700_000_000

  spec half = F64(depth) / 10.0 / 2.0
  claim (to_mm(middle + depth * lean) - to_mm(middle) - half * cotangent_of(lean)).abs() <= 1e-9
  claim (to_mm(middle - depth * lean) - to_mm(middle) + half * cotangent_of(lean)).abs() <= 1e-9
}
