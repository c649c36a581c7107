// Lays a pattern out on printed pages.
import vectors { vec2 }
import ./pattern { Pattern }
import ./polygon { Corner }
import ./size { Length, Percent, SizePercent }
import ./spans { nm_per_mm }

// The pattern's area on a page, in millimeters. The rest is for the margins and the caption.
pub table PaperSize | label: Str  | across: Int | down: Int {
  a4                | "A4"        | 185         | 253
  letter            | "US Letter" | 191         | 235
  a3                | "A3"        | 272         | 376
  tabloid           | "Tabloid"   | 254         | 388
}

// The pattern takes up this much more than the sheet all round, so that its edge isn't cut in half.
pub const border_mm = 1
pub const overlap_mm = 10
pub const max_pages = 100

// A length in nanometers times a percentage is exact, and has this many units to a millimeter.
const per_mm = nm_per_mm * 100

// One page's place among the others, counting from 0. No Length takes 300 pages at any size.
pub data Tile { row: Int, column: Int } where 0 <= row < 300 and 0 <= column < 300

// Where a page's area starts, in millimeters from the border's top left.
pub fn Tile.left(self, paper: PaperSize) -> Int { @column * (paper.across - overlap_mm) }

pub fn Tile.top(self, paper: PaperSize) -> Int { @row * (paper.down - overlap_mm) }

// The top left and bottom right of a page's area, measured from the sheet's corner.
fn Tile.area(self, paper: PaperSize) -> (Corner, Corner) {
  (left, top) = (@left(paper) - border_mm, @top(paper) - border_mm)
  (vec2(F64(left), F64(top)), vec2(F64(left + paper.across), F64(top + paper.down)))
}

// The tiles come a row at a time.
pub data Layout { paper: PaperSize, percent: Percent, is_turned: Bool, tiles: List<Tile> }

// The pattern as it lies on the pages, inside its border.
pub fn Layout.drawn(self, pattern: Pattern) -> Pattern { drawn(pattern, @percent, @is_turned) }

fn drawn(pattern: Pattern, percent: Percent, is_turned: Bool) -> Pattern {
  if is_turned { pattern.at_size(percent).turned() } else { pattern.at_size(percent) }
}

// The sheet's size across and down the pages, at 100%.
fn extent(pattern: Pattern, is_turned: Bool) -> (Length, Length) {
  (width, length) = (Length(pattern.width), Length(pattern.length))
  if is_turned { (length, width) } else { (width, length) }
}

// Whether this many millimeters hold a length as it's printed, with a border at each end.
spec fn holds(mm: Int, length: Length, percent: Int) -> Bool {
  length.nm * percent <= (mm - 2) * 100_000_000
}

spec fn fits(pattern: Pattern, paper: PaperSize, percent: Int, is_turned: Bool) -> Bool {
  (across, down) = extent(pattern, is_turned)
  holds(paper.across, across, percent) and holds(paper.down, down, percent)
}

// At her size if that fits either way round, and otherwise at the largest that does.
pub fn on_one_page(pattern: Pattern, paper: PaperSize, size: SizePercent) -> Layout {
  claim result.paper == paper and result.tiles == [Tile { row: 0, column: 0 }]
  claim result.percent <= size and fits(pattern, paper, result.percent, result.is_turned)
  claim result.percent == size
    or every is_turned: Bool { not fits(pattern, paper, result.percent + 1, is_turned) }
  claim result.is_turned == not fits(pattern, paper, result.percent, false)

  upright = min(size, fitting_percent(extent(pattern, false), paper))
  turned = min(size, fitting_percent(extent(pattern, true), paper))
  Layout {
    paper,
    percent: max(upright, turned),
    is_turned: turned > upright,
    tiles: [Tile { row: 0, column: 0 }],
  }
}

fn fitting_percent(extent: (Length, Length), paper: PaperSize) -> Int {
  min(
    (paper.across - 2 * border_mm) * per_mm / extent.0.nm,
    (paper.down - 2 * border_mm) * per_mm / extent.1.nm,
  )
}

// At her size, however many pages that takes.
pub fn on_several_pages(pattern: Pattern, paper: PaperSize, size: SizePercent) -> Layout {
  claim result.paper == paper and result.percent == size
  claim result.tiles == tiles_of(pattern, paper, size, result.is_turned)
  claim result.is_turned
    == (tiles_of(pattern, paper, size, true).size < tiles_of(pattern, paper, size, false).size)

  (upright, turned) = (tiles_of(pattern, paper, size, false), tiles_of(pattern, paper, size, true))
  is_turned = turned.size < upright.size
  Layout { paper, percent: size, is_turned, tiles: if is_turned { turned } else { upright } }
}

fn tiles_of(pattern: Pattern, paper: PaperSize, size: SizePercent, is_turned: Bool) -> List<Tile> {
  (across, down) = extent(pattern, is_turned)
  (rows, columns) = (pages_along(down, size, paper.down), pages_along(across, size, paper.across))
  tiles_over(drawn(pattern, size, is_turned).edge, rows, columns, paper)
}

// The pages of a grid that hold some of what's inside this edge.
fn tiles_over(edge: [Corner], rows: Int, columns: Int, paper: PaperSize) -> List<Tile> {
  claim every tile: Tile {
    result.has(tile)
      == (0 <= tile.row < rows
        and 0 <= tile.column < columns
        and not polygon.shuts_out(edge, tile.area(paper)))
  }

  var tiles = List<Tile>()
  for row in 0..rows {
    for column in 0..columns {
      tile = Tile { row, column }
      if not polygon.shuts_out(edge, tile.area(paper)) { tiles.push(tile) }
    }
  }

  tiles
}

// The fewest pages in a line that cover a length, when each has an area this long.
fn pages_along(length: Length, percent: Percent, area_mm: Int) -> Int {
  require 100 <= area_mm <= 400
  claim result >= 1 and holds(joined_mm(result, area_mm), length, percent)
  claim result == 1 or not holds(joined_mm(result - 1, area_mm), length, percent)

  past_overlap = length.nm * percent + (2 * border_mm - overlap_mm) * per_mm
  max(1, past_overlap.ceil_div((area_mm - overlap_mm) * per_mm))
}

spec fn joined_mm(pages: Int, area_mm: Int) -> Int { pages * area_mm - (pages - 1) * 10 }

// What the printer gets. `wants_several` is whether she has chosen her size over one page.
pub fn to_print(
  pattern: Pattern,
  paper: PaperSize,
  size: SizePercent,
  wants_several: Bool,
) -> Layout {
  spec one = on_one_page(pattern, paper, size)
  spec several = on_several_pages(pattern, paper, size)
  claim result
    == if wants_several and one.percent < size and several.tiles.size <= 100 {
      several
    } else {
      one
    }

  // She never gets another paper, a larger size, or over a hundred pages.
  claim result.paper == paper and result.percent <= size and result.tiles.size <= 100

  one_page = on_one_page(pattern, paper, size)
  if not wants_several or one_page.percent == size { return one_page }
  several_pages = on_several_pages(pattern, paper, size)
  if several_pages.tiles.size <= max_pages { several_pages } else { one_page }
}

// Take any square millimeter of the pattern or its border, counting from the border's top left.
// It's in the area of a page that's printed, or else of one that has none of the cut sheet.
pub proof fn nothing_is_missing(
  pattern: Pattern,
  paper: PaperSize,
  size: SizePercent,
  x: u16,
  y: u16,
) {
  spec layout = on_several_pages(pattern, paper, size)
  spec sheet = extent(pattern, layout.is_turned)

  require not holds(x, sheet.0, size), not holds(y, sheet.1, size)

  claim any tile: Tile {
    0 <= x - tile.left(paper) < paper.across
      and 0 <= y - tile.top(paper) < paper.down
      and (layout.tiles.has(tile)
        or polygon.shuts_out(layout.drawn(pattern).edge, tile.area(paper)))
  }

  spec tile = Tile { row: page_with(y, paper.down), column: page_with(x, paper.across) }
  prove 0 <= tile.row < pages_along(sheet.1, size, paper.down)
  prove 0 <= tile.column < pages_along(sheet.0, size, paper.across)
}

// The first page in a line whose area has this millimeter.
spec fn page_with(mm: u16, area_mm: Int) -> u16 { u16(max(Int(mm) - 10, 0) / (area_mm - 10)) }
