import ./outline { Outline }
import ./samples { Sketch, profile_of }
import ./sheet { PleatCount, Sheet, Width }

// Its strips are 12 mm deep and 16 across, so it's just 200 mm wide.
fn sheet_200_by(length: Int) -> Pattern {
  Pattern(Sheet(profile_of([(0, 0), (length, 0)]), 5, 120, 160), :rectangle)
}

fn one_page_of(pattern: Pattern, paper: PaperSize, size: SizePercent) -> (Int, Bool) {
  layout = on_one_page(pattern, paper, size)
  (layout.percent, layout.is_turned)
}

test "a small pattern isn't enlarged or turned, and a large one is shrunk by its tighter side" {
  expect one_page_of(sheet_200_by(100), :a4, 50) == (50, false)
  expect one_page_of(sheet_200_by(240), :a4, 100) == (91, false)
  expect one_page_of(sheet_200_by(240), :a3, 400) == (135, false)
  expect one_page_of(sheet_200_by(100), :a4, 400) == (125, true)
  expect one_page_of(sheet_200_by(200), :a4, 400) == (91, false)
}

data Trial { sketch: Sketch, pleats: PleatCount, width: Width, outline: Outline }

fn Trial.pattern(self) -> Pattern {
  Pattern(Sheet(@sketch.profile(), @pleats, 100, @width), @outline)
}

test "every corner of the cut edge and each end of a crease is on a page, with room for its line" (
  trial: Trial,
  paper: PaperSize,
  size: SizePercent,
) {
  pattern = trial.pattern()
  for layout in [on_one_page(pattern, paper, size), on_several_pages(pattern, paper, size)] {
    drawn = layout.drawn(pattern)
    for place in drawn.edge + drawn.marks.flat_map(mark => [mark.from, mark.to]) {
      expect layout.tiles.any(tile => {
        (x, y) = (place.x + 1.0 - F64(tile.left(paper)), place.y + 1.0 - F64(tile.top(paper)))
        0.99 < x < F64(paper.across) - 0.99 and 0.99 < y < F64(paper.down) - 0.99
      })
    }
  }
}
