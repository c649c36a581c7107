// Lists a sheet's creases, and says which way each one folds as seen from the printed face.
import ./sheet { Node, Sheet, is_raised }

pub type Fold = ridge | valley

pub data Crease { from: Node, to: Node, fold: Fold }

pub fn creases_of(sheet: Sheet) -> List<Crease> {
  // This is Maekawa's rule. Four creases meet at each interior node, and three are of one kind.
  claim every node: Node {
    if is_interior(sheet, node) {
      (ridges, valleys) = (meeting(result, node, :ridge), meeting(result, node, :valley))
      (ridges - valleys).abs() == 2 and ridges + valleys == 4
    }
  }

  // There's one crease wherever two facets share a side, and none anywhere else.
  claim every from: Node {
    every to: Node {
      joining(result, from, to) == one_if(is_shared_side(sheet, from, to))
    }
  }

  var creases = List<Crease>()
  for row in 0..sheet.spans.size {
    invariant is_listed_up_to(creases, sheet, row, 0) and is_joined_up_to(creases, sheet, row, 0)

    for line in 0..sheet.strips() {
      invariant is_listed_up_to(creases, sheet, row, line)
      invariant is_joined_up_to(creases, sheet, row, line)

      from = Node { row, line }
      if line > 0 {
        creases.push(Crease { from, to: Node { row: row + 1, line }, fold: pleat_fold(from) })
      }

      if row > 0 {
        to = Node { row, line: line + 1 }
        creases.push(Crease { from, to, fold: zigzag_fold(sheet, row) })
      }
    }
  }

  creases
}

fn pleat_fold(from: Node) -> Fold {
  if is_raised(from) { :ridge } else { :valley }
}

// The printed face is on the profile's left, so a turn to the left folds the paper toward it.
pub fn zigzag_fold(sheet: Sheet, row: Int) -> Fold {
  if sheet.spans[row].start > 0 { :valley } else { :ridge }
}

spec fn is_shared_side(sheet: Sheet, from: Node, to: Node) -> Bool {
  is_along = to.line == from.line and to.row == from.row + 1 and 0 < from.line < sheet.strips()
  is_across = to.row == from.row and to.line == from.line + 1 and 0 < from.row < sheet.spans.size
  to.row <= sheet.spans.size and to.line <= sheet.strips() and (is_along or is_across)
}

spec fn joining(creases: [Crease], from: Node, to: Node) -> Int {
  creases.count(crease => crease.from == from and crease.to == to)
}

spec fn is_joined_up_to(creases: [Crease], sheet: Sheet, row: Int, line: Int) -> Bool {
  every from: Node {
    every to: Node {
      joining(creases, from, to)
        == one_if(is_shared_side(sheet, from, to) and (from.row, from.line) < (row, line))
    }
  }
}

pub spec fn is_interior(sheet: Sheet, node: Node) -> Bool {
  0 < node.row < sheet.spans.size and 0 < node.line < sheet.strips()
}

pub spec fn meeting(creases: [Crease], node: Node, fold: Fold) -> Int {
  creases.count(crease => crease.fold == fold and (crease.from == node or crease.to == node))
}

// Each interior node has those of its four creases that begin before this row and line.
spec fn is_listed_up_to(creases: [Crease], sheet: Sheet, row: Int, line: Int) -> Bool {
  every node: Node {
    every fold: Fold {
      if is_interior(sheet, node) {
        (r, l) = (node.row, node.line)
        (pleat, zigzag) = (pleat_fold(node) == fold, zigzag_fold(sheet, r) == fold)
        meeting(creases, node, fold)
          == one_if(not pleat and (r - 1, l) < (row, line))
            + one_if(zigzag and (r, l - 1) < (row, line))
            + one_if(zigzag and (r, l) < (row, line))
            + one_if(pleat and (r, l) < (row, line))
      }
    }
  }
}

spec fn one_if(condition: Bool) -> Int {
  if condition { 1 } else { 0 }
}
