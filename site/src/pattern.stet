// The crease pattern as it's drawn, in millimeters. The screen and the printer both show this.
import vectors { vec2 }
import ./creases { Fold, creases_of }
import ./paths
import ./sheet { Flat, Sheet }

pub data Mark { from: Flat, to: Flat, fold: Fold }

pub data Pattern { width: F64, length: F64, edge: List<Flat>, marks: List<Mark> }

pub fn Pattern.new(sheet: Sheet) -> Pattern {
  (width, length) = (sheet.width_mm(), sheet.length_mm())
  edge: List<Flat> = [vec2(0.0, 0.0), vec2(width, 0.0), vec2(width, length), vec2(0.0, length)]
  marks = creases_of(sheet).map(crease => Mark {
    from: sheet.flat(crease.from),
    to: sheet.flat(crease.to),
    fold: crease.fold,
  })

  Pattern { width, length, edge, marks }
}

pub fn Pattern.count(self, fold: Fold) -> Int { @marks.count(mark => mark.fold == fold) }

pub fn Pattern.path(self, fold: Fold) -> Text {
  @marks.filter(mark => mark.fold == fold).map(mark => paths.open([mark.from, mark.to])).join("")
}

// Rounded up, so that paper of this size is large enough.
pub fn Pattern.size_text(self) -> Text {
  "{@width.ceil().to_fixed(0)} × {@length.ceil().to_fixed(0)} mm"
}
