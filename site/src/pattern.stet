// The crease pattern as it's drawn, in millimeters. The screen and the printer both show this.
import vectors { vec2 }
import ./creases { Crease, Fold, creases_of, is_interior, meeting }
import ./gaps { Gaps }
import ./outline { Outline }
import ./paths
import ./polygon
import ./sheet { Flat, Node, Sheet }
import ./size { Length, Percent, scale_of }

// What's left of a crease once the sheet is cut.
pub data Mark { crease: Crease, from: Flat, to: Flat }

pub type Pattern {
  pub readonly width: F64,
  pub readonly length: F64,
  pub readonly edge: List<Flat>,
  pub readonly marks: List<Mark>,
}

pub fn Pattern.new(sheet: Sheet, outline: Outline) -> Pattern {
  // Cutting leaves Maekawa's rule true at every node that's still inside the paper.
  claim every node: Node {
    if is_interior(sheet, node) and polygon.is_inside(sheet.flat(node), result.edge) {
      ridges = reaching(result.marks, node, sheet.flat(node), :ridge)
      valleys = reaching(result.marks, node, sheet.flat(node), :valley)
      (ridges - valleys).abs() == 2 and ridges + valleys == 4
    }
  }

  // An uncut sheet shows every crease, from end to end.
  claim if outline == :rectangle { are_whole(result.marks, creases_of(sheet), sheet) }
  claim identical(result.edge, polygon.wound(outline.edge(sheet)))

  edge = polygon.wound(outline.edge(sheet))
  creases = creases_of(sheet)
  var marks = List<Mark>()
  for i, crease in creases {
    invariant every node: Node {
      every fold: Fold {
        if is_interior(sheet, node) and polygon.is_inside(sheet.flat(node), edge) {
          reaching(marks, node, sheet.flat(node), fold) == meeting(creases[..i], node, fold)
        }
      }
    }

    ends = (sheet.flat(crease.from), sheet.flat(crease.to))
    kept = if outline == :rectangle {
      some(ends)
    } else {
      polygon.segment_within(ends.0, ends.1, edge)
    }

    if kept is some((from, to)) { marks.push(Mark { crease, from, to }) }
  }

  Pattern { width: sheet.width_mm(), length: sheet.length_mm(), edge, marks }
}

spec fn are_whole(marks: [Mark], creases: [Crease], sheet: Sheet) -> Bool {
  marks.size == creases.size and every i, crease in creases {
    identical(marks[i], Mark { crease, from: sheet.flat(crease.from), to: sheet.flat(crease.to) })
  }
}

// How many of a node's creases are marked as this fold, all the way to this place.
spec fn reaching(marks: [Mark], node: Node, place: Flat, fold: Fold) -> Int {
  marks.count(
    mark => mark.crease.fold == fold
      and ((mark.crease.from == node and identical(mark.from, place))
        or (mark.crease.to == node and identical(mark.to, place)))
  )
}

pub fn Pattern.count(self, fold: Fold) -> Int { @marks.count(mark => mark.crease.fold == fold) }

pub fn Pattern.path(self, fold: Fold) -> Text {
  @marks
    .filter(mark => mark.crease.fold == fold)
    .map(mark => paths.open([mark.from, mark.to]))
    .join("")
}

// The same creases, stopping short of the meeting points. It's still at 100%, but its gaps are for
// the size that it will be drawn at.
pub fn Pattern.with_gaps(self, sheet: Sheet, percent: Percent) -> Pattern {
  claim identical((result.width, result.length, result.edge), (@width, @length, @edge))

  // No crease is lost, or becomes another kind of fold.
  claim result.marks.size == @marks.size
    and every i, mark in @marks { result.marks[i].crease == mark.crease }

  // There's a gap at each meeting point inside the cut edge, and nowhere else.
  claim every i, mark in @marks {
    gaps = Gaps {
      at_start: meets_inside(mark.crease.from, sheet, @edge),
      at_end: meets_inside(mark.crease.to, sheet, @edge),
    }

    identical((result.marks[i].from, result.marks[i].to), gaps.shorten(mark.from, mark.to, percent))
  }

  Pattern {
    ..self,
    marks: @marks.map(mark => {
      (from, to) = @gaps_of(mark.crease, sheet).shorten(mark.from, mark.to, percent)
      Mark { ..mark, from, to }
    }),
  }
}

spec fn meets_inside(node: Node, sheet: Sheet, edge: [Flat]) -> Bool {
  is_interior(sheet, node) and polygon.is_inside(sheet.flat(node), edge)
}

fn Pattern.gaps_of(self, crease: Crease, sheet: Sheet) -> Gaps {
  Gaps { at_start: @has_meeting(crease.from, sheet), at_end: @has_meeting(crease.to, sheet) }
}

// Whether creases meet at this node, inside the cut edge.
fn Pattern.has_meeting(self, node: Node, sheet: Sheet) -> Bool {
  0 < node.row < sheet.spans.size
    and 0 < node.line < sheet.strips()
    and polygon.encloses(@edge, sheet.flat(node))
}

// The same creases, with every length multiplied alike.
pub fn Pattern.at_size(self, percent: Percent) -> Pattern {
  spec factor = F64(percent) / 100.0
  claim identical((result.width, result.length), (@width * factor, @length * factor))
  claim identical(result.edge, @edge.map(corner => corner * factor))
  claim result.marks.size == @marks.size and every i, mark in @marks {
    identical(result.marks[i], Mark { ..mark, from: mark.from * factor, to: mark.to * factor })
  }

  scale = scale_of(percent)
  Pattern {
    width: @width * scale,
    length: @length * scale,
    edge: @edge.map(corner => corner * scale),
    marks: @marks.map(mark => Mark { ..mark, from: mark.from * scale, to: mark.to * scale }),
  }
}

// The same creases, after a quarter turn clockwise. On paper, y goes down.
pub fn Pattern.turned(self) -> Pattern {
  claim identical((result.width, result.length), (@length, @width))
  claim identical(result.edge, @edge.map(corner => vec2(@length - corner.y, corner.x)))
  claim result.marks.size == @marks.size and every i, mark in @marks {
    result.marks[i].crease == mark.crease
      and identical(result.marks[i].from, vec2(@length - mark.from.y, mark.from.x))
      and identical(result.marks[i].to, vec2(@length - mark.to.y, mark.to.x))
  }

  Pattern {
    width: @length,
    length: @width,
    edge: @edge.map(corner => @turn(corner)),
    marks: @marks.map(mark => Mark { ..mark, from: @turn(mark.from), to: @turn(mark.to) }),
  }
}

fn Pattern.turn(self, place: Flat) -> Flat { vec2(@length - place.y, place.x) }

// It's rounded up, so that paper of this size is large enough.
pub fn Pattern.size_text(self, percent: Percent) -> Text {
  "{Length(@width).mm_to_hold(percent)} × {Length(@length).mm_to_hold(percent)} mm"
}
