// Divides a pattern among printed pages. Everything here is in whole millimeters.

// With its margins and caption, this fits both A4 and US Letter.
pub const page_width = 185
pub const page_length = 235

pub type Extent = Int where 1 <= it <= 10_000

// The part of the pattern that goes on one page.
pub data Tile { left: Int, top: Int, width: Int, length: Int }

// The largest whole percentage of full size at which it all fits one page.
pub fn fitting_percent(width: Extent, length: Extent) -> Int {
  claim 1 <= result <= 100 and fits(width, length, result)
  claim result == 100 or not fits(width, length, result + 1)

  min(100, min(page_width * 100 / width, page_length * 100 / length))
}

spec fn fits(width: Int, length: Int, percent: Int) -> Bool {
  width * percent <= page_width * 100 and length * percent <= page_length * 100
}

// The pages for a pattern at full size, a row at a time.
pub fn tiles(width: Extent, length: Extent) -> List<Tile> {
  var found = List<Tile>()
  for top in 0..length by page_length {
    for left in 0..width by page_width {
      found.push(Tile {
        left,
        top,
        width: min(page_width, width - left),
        length: min(page_length, length - top),
      })
    }
  }

  found
}
