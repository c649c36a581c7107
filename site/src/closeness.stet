// Finds zigzags that are too close to score. The depth keeps them apart along the pleats, but steep
// ones can be much closer side by side.
import ./sheet { Flat, Node, Sheet }
import ./size { Length, Percent }

// In hundredths of a millimeter.
const least_to_score = 100

// Zigzag `first` and the next one, with their distance in hundredths of a millimeter.
pub data ClosePair { first: Int, hundredths: Int }

pub fn find_close_pair(sheet: Sheet, percent: Percent) -> ClosePair? {
  // The sheet's two ends aren't zigzags.
  spec firsts = range_list(1, sheet.spans.size - 1)
  claim (result is none) == every first in firsts { hundredths_after(sheet, first, percent) >= 100 }
  claim if result is some(pair) {
    firsts.has(pair.first) and pair.hundredths == hundredths_after(sheet, pair.first, percent)
  }

  // No pair is closer, and none before it is as close.
  claim if result is some(pair) {
    every first in firsts {
      pair.hundredths <= hundredths_after(sheet, first, percent)
        and (first >= pair.first or pair.hundredths < hundredths_after(sheet, first, percent))
    }
  }

  var closest: ClosePair? = none
  for first in 1..sheet.spans.size - 1 {
    hundredths = hundredths_after(sheet, first, percent)
    if hundredths < (closest?.hundredths else least_to_score) {
      closest = ClosePair { first, hundredths }
    }
  }

  closest
}

// Each strip is its neighbor's mirror image, so no way across strips is shorter than the shortest
// within one. There, two zigzags are segments that don't cross, and so are closest at an end.
fn hundredths_after(sheet: Sheet, row: Int, percent: Percent) -> Int {
  (a, b) = (sheet.flat(Node { row, line: 0 }), sheet.flat(Node { row, line: 1 }))
  (c, d) = (sheet.flat(Node { row: row + 1, line: 0 }), sheet.flat(Node { row: row + 1, line: 1 }))
  mm = min(min(distance(a, c, d), distance(b, c, d)), min(distance(c, a, b), distance(d, a, b)))
  Length(mm).hundredths_at(percent)
}

// From a point to the nearest point of a segment.
fn distance(point: Flat, from: Flat, to: Flat) -> F64 {
  along = (point - from).dot(to - from) / (to - from).length_squared()
  (point - from.mix(to, along.clamp(0.0, 1.0))).length()
}
