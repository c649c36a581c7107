// The crease pattern as it's drawn, in millimeters. The screen and the printer both show this.
import ./creases { Fold, creases_of }
import ./outline { Outline }
import ./paths
import ./polygon
import ./sheet { Flat, Sheet }

pub data Mark { from: Flat, to: Flat, fold: Fold }

pub data Pattern { width: F64, length: F64, edge: List<Flat>, marks: List<Mark> }

pub fn Pattern.new(sheet: Sheet, outline: Outline) -> Pattern {
  edge = polygon.wound(outline.edge(sheet))
  marks = creases_of(sheet).filter_map(crease => {
    (from, to) = try polygon.segment_within(sheet.flat(crease.from), sheet.flat(crease.to), edge)
    some(Mark { from, to, fold: crease.fold })
  })

  Pattern { width: sheet.width_mm(), length: sheet.length_mm(), edge, marks }
}

pub fn Pattern.count(self, fold: Fold) -> Int { @marks.count(mark => mark.fold == fold) }

pub fn Pattern.path(self, fold: Fold) -> Text {
  @marks.filter(mark => mark.fold == fold).map(mark => paths.open([mark.from, mark.to])).join("")
}

// Rounded up, so that paper of this size is large enough.
pub fn Pattern.size_text(self) -> Text {
  "{@width.ceil().to_fixed(0)} × {@length.ceil().to_fixed(0)} mm"
}
