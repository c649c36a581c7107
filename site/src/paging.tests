import ./outline { Outline }
import ./presets { Preset }
import ./samples { Sketch, extreme_profiles, profile_of }
import ./sheet { PleatCount, Sheet, SpreadMm }

// Its strips are 12 mm deep and 16 across, so it's just 200 mm wide.
fn sheet_200_by(length: Int) -> Pattern {
  Pattern(Sheet(profile_of([(0, 0), (length, 0)]), 5, 120, 160), :rectangle)
}

fn one_page_of(pattern: Pattern, paper: PaperSize, size: SizePercent) -> (Int, Bool) {
  layout = on_one_page(pattern, paper, size)
  (layout.percent, layout.is_turned)
}

test "a small pattern isn't enlarged or turned, and a large one is shrunk by its tighter side" {
  expect one_page_of(sheet_200_by(100), :a4, 50) == (50, false)
  expect one_page_of(sheet_200_by(240), :a4, 100) == (91, false)
  expect one_page_of(sheet_200_by(240), :a3, 400) == (135, false)
  expect one_page_of(sheet_200_by(100), :a4, 400) == (125, true)
  expect one_page_of(sheet_200_by(200), :a4, 400) == (91, false)
}

data Trial { sketch: Sketch, pleats: PleatCount, spread: SpreadMm, outline: Outline }

fn Trial.pattern(self) -> Pattern {
  Pattern(Sheet(@sketch.profile(), @pleats, 100, @spread), @outline)
}

test "every corner of the cut edge and each end of a crease is on a page, with room for its line" (
  trial: Trial,
  paper: PaperSize,
  size: SizePercent,
) {
  pattern = trial.pattern()
  for layout in [on_one_page(pattern, paper, size), on_several_pages(pattern, paper, size)] {
    drawn = layout.drawn(pattern)
    for place in drawn.edge + drawn.marks.flat_map(mark => [mark.from, mark.to]) {
      expect layout.tiles.any(tile => {
        (x, y) = (place.x + 1.0 - F64(tile.left(paper)), place.y + 1.0 - F64(tile.top(paper)))
        0.99 < x < F64(paper.across) - 0.99 and 0.99 < y < F64(paper.down) - 0.99
      })
    }
  }
}

// A plain model of the pages, which lays them one by one, and cuts out what each holds. `edge` is
// measured from the border's top left.
fn plain_pages(edge: [Corner], paper: PaperSize) -> List<(Int, Int)> {
  (across, down) = (F64(paper.across), F64(paper.down))
  var pages = List<(Int, Int)>()
  for row in 0..plain_count(edge.map(corner => corner.y), down) {
    for column in 0..plain_count(edge.map(corner => corner.x), across) {
      start = vec2(F64(column) * (across - 10.0), F64(row) * (down - 10.0))
      area = [vec2(0.0, 0.0), vec2(across, 0.0), vec2(across, down), vec2(0.0, down)]
      held = polygon.overlap(edge, area.map(corner => start + corner))
      if polygon.area(held) > 0.0 { pages.push((row, column)) }
    }
  }

  pages
}

fn plain_count(places: [F64], area: F64) -> Int {
  var count = 1, covered = area
  while places.any(place => place + 1.0 > covered + 1e-7) {
    count += 1
    covered += area - 10.0
  }

  count
}

fn expect_like_plain(pattern: Pattern, paper: PaperSize, size: SizePercent) {
  scale = F64(size) / 100.0
  upright = plain_pages(pattern.edge.map(corner => corner * scale + 1.0), paper)
  turned = plain_pages(
    pattern.edge.map(corner => vec2(pattern.length - corner.y, corner.x) * scale + 1.0),
    paper,
  )

  layout = on_several_pages(pattern, paper, size)
  expect layout.is_turned == (turned.size < upright.size)
  expect layout.tiles.map(tile => (tile.row, tile.column))
    == if layout.is_turned { turned } else { upright }
}

test "the pages are those of a plain model" (trial: Trial, paper: PaperSize, size: SizePercent) {
  expect_like_plain(trial.pattern(), paper, size)
}

test "the pages are those of the plain model for every preset as a leaf, and at the limits" {
  for paper in PaperSize.all {
    for preset in Preset.all {
      for size in 25..=400 by 25 {
        expect_like_plain(Pattern(preset.design().sheet(), :leaf), paper, size)
      }
    }

    for profile in extreme_profiles() {
      expect_like_plain(Pattern(Sheet(profile, 20, 400, 300), :leaf), paper, 400)
    }
  }
}

test "pages that just cover the border need no more, and a hundred of them are allowed" {
  // Two pages of A4 cover 360 mm across, and one covers 253 down.
  expect on_several_pages(sheet_200_by(140), :a4, 179).tiles.size == 2
  expect tiles_of(sheet_200_by(139), :a4, 180, false).size == 3

  // At 400% this is 1,737 by 2,400 mm, which is 10 pages each way, or 14 by 8 if it's turned.
  sheet = Sheet(profile_of([(0, 0), (0, 180), (240, 180), (240, 0)]), 14, 120, 275)
  expect to_print(Pattern(sheet, :rectangle), :a4, 400, true).tiles.size == 100
}

test "the way round that isn't chosen would take more pages" {
  (lampshade, leaf) = (Preset.lampshade.design().sheet(), Preset.leaf.design().sheet())
  expect tiles_of(Pattern(lampshade, :rectangle), :a4, 100, false).size == 6
  expect tiles_of(Pattern(leaf, :leaf), :a4, 300, true).size == 13
}
