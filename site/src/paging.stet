// Lays a pattern out on printed pages.
import ./pattern { Pattern }
import ./size { Length, Percent, SizePercent }
import ./spans { nm_per_mm }

// The pattern's area on a page, in millimeters. The rest is for the margins and the caption.
pub table PaperSize | label: Str  | across: Int | down: Int {
  a4                | "A4"        | 185         | 253
  letter            | "US Letter" | 191         | 235
  a3                | "A3"        | 272         | 376
  tabloid           | "Tabloid"   | 254         | 388
}

// The pattern takes up this much more than the sheet all round, so that its edge isn't cut in half.
pub const border_mm = 1
pub const overlap_mm = 10

// A length in nanometers times a percentage is exact, and has this many units to a millimeter.
const per_mm = nm_per_mm * 100

// One page's place among the others, counting from 0.
pub data Tile { row: Int, column: Int }

// Where a page's area starts, in millimeters from the border's top left.
pub fn Tile.left(self, paper: PaperSize) -> Int { @column * (paper.across - overlap_mm) }

pub fn Tile.top(self, paper: PaperSize) -> Int { @row * (paper.down - overlap_mm) }

// The tiles come a row at a time.
pub data Layout { paper: PaperSize, percent: Percent, is_turned: Bool, tiles: List<Tile> }

// The pattern as it lies on the pages, inside its border.
pub fn Layout.drawn(self, pattern: Pattern) -> Pattern {
  if @is_turned { pattern.at_size(@percent).turned() } else { pattern.at_size(@percent) }
}

// The sheet's size across and down the pages, at 100%.
fn extent(pattern: Pattern, is_turned: Bool) -> (Length, Length) {
  (width, length) = (Length(pattern.width), Length(pattern.length))
  if is_turned { (length, width) } else { (width, length) }
}

// Whether this many millimeters hold a length as it's printed, with a border at each end.
spec fn holds(mm: Int, length: Length, percent: Int) -> Bool {
  length.nm * percent <= (mm - 2) * 100_000_000
}

spec fn fits(pattern: Pattern, paper: PaperSize, percent: Int, is_turned: Bool) -> Bool {
  (across, down) = extent(pattern, is_turned)
  holds(paper.across, across, percent) and holds(paper.down, down, percent)
}

// At her size if that fits either way round, and otherwise at the largest that does.
pub fn on_one_page(pattern: Pattern, paper: PaperSize, size: SizePercent) -> Layout {
  claim result.paper == paper and result.tiles == [Tile { row: 0, column: 0 }]
  claim result.percent <= size and fits(pattern, paper, result.percent, result.is_turned)
  claim result.percent == size
    or every is_turned: Bool { not fits(pattern, paper, result.percent + 1, is_turned) }
  claim result.is_turned == not fits(pattern, paper, result.percent, false)

  upright = min(size, fitting_percent(extent(pattern, false), paper))
  turned = min(size, fitting_percent(extent(pattern, true), paper))
  Layout {
    paper,
    percent: max(upright, turned),
    is_turned: turned > upright,
    tiles: [Tile { row: 0, column: 0 }],
  }
}

fn fitting_percent(extent: (Length, Length), paper: PaperSize) -> Int {
  min(
    (paper.across - 2 * border_mm) * per_mm / extent.0.nm,
    (paper.down - 2 * border_mm) * per_mm / extent.1.nm,
  )
}

pub fn on_several_pages(pattern: Pattern, paper: PaperSize, size: SizePercent) -> Layout {
  (across, down) = extent(pattern, false)
  var tiles = List<Tile>()
  for row in 0..pages_along(down, size, paper.down) {
    for column in 0..pages_along(across, size, paper.across) { tiles.push(Tile { row, column }) }
  }

  Layout { paper, percent: size, is_turned: false, tiles }
}

// The fewest pages in a line that cover a length, when each has an area this long.
fn pages_along(length: Length, percent: Percent, area_mm: Int) -> Int {
  require 100 <= area_mm <= 400
  claim result >= 1 and holds(joined_mm(result, area_mm), length, percent)
  claim result == 1 or not holds(joined_mm(result - 1, area_mm), length, percent)

  past_overlap = length.nm * percent + (2 * border_mm - overlap_mm) * per_mm
  max(1, past_overlap.ceil_div((area_mm - overlap_mm) * per_mm))
}

spec fn joined_mm(pages: Int, area_mm: Int) -> Int { pages * area_mm - (pages - 1) * 10 }
