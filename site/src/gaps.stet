// Stops a crease short of its meeting points, where four scores could wear through the paper.
import ./sheet { Flat }
import ./size { Percent, scale_of }

part proofs/gaps

const gap_mm = 2.0

// Which of a line's ends have a gap.
pub data Gaps { at_start: Bool, at_end: Bool }

// What's drawn of a line. It's at 100%, with gaps that are for the size that's given.
pub fn Gaps.shorten(self, from: Flat, to: Flat, percent: Percent) -> (Flat, Flat) {
  claim @at_start or identical(result.0, from)
  claim @at_end or identical(result.1, to)

  share = share_of((to - from).length() * scale_of(percent))
  (
    if @at_start { from.mix(to, share) } else { from },
    if @at_end { to.mix(from, share) } else { to },
  )
}

// How much of a line each gap takes, which is 2 mm or a third, whichever is less.
fn share_of(length_mm: F64) -> F64 {
  if length_mm >= 3.0 * gap_mm { gap_mm / length_mm } else { 1.0 / 3.0 }
}

// Gaps only take ink away. What's drawn runs from one point of the line to a later one.
pub proof fn stays_on_its_line(gaps: Gaps, from: Flat, to: Flat, percent: Percent) {
  require is_in_reach(from), is_in_reach(to)

  spec drawn = gaps.shorten(from, to, percent)
  claim any share: F64 {
    0.0 < share < 1.0
      and (share < 0.5 or not (gaps.at_start and gaps.at_end))
      and identical(drawn.0, if gaps.at_start { from.mix(to, share) } else { from })
      and identical(drawn.1, if gaps.at_end { to.mix(from, share) } else { to })
  }
}

// No crease is left as a speck. What's drawn goes at least a third as far, across and along.
pub proof fn leaves_a_third(gaps: Gaps, from: Flat, to: Flat, percent: Percent) {
  require is_in_reach(from), is_in_reach(to)

  spec drawn = gaps.shorten(from, to, percent)
  claim (drawn.1.x - drawn.0.x).abs() >= (to.x - from.x).abs() / 3.0 - 1e-6
  claim (drawn.1.y - drawn.0.y).abs() >= (to.y - from.y).abs() / 3.0 - 1e-6

  spec share = share_of((to - from).length() * scale_of(percent))
  prove 0.0 <= share <= 1.0 / 3.0 + 1e-12
  moves_a_third_at_most(from, to, share)
  moves_a_third_at_most(to, from, share)
  a_third_is_left(from.x, drawn.0.x, drawn.1.x, to.x)
  a_third_is_left(from.y, drawn.0.y, drawn.1.y, to.y)
}

// A gap is 2 mm of real paper, on a line of 6 mm or more.
pub proof fn gap_is_2_mm(gaps: Gaps, from: Flat, to: Flat, percent: Percent) {
  require is_in_reach(from), is_in_reach(to)

  spec scale = F64(percent) / 100.0

  require (to - from).length() * scale >= 6.0

  spec drawn = gaps.shorten(from, to, percent)
  claim if gaps.at_start { ((drawn.0 - from).length() * scale - 2.0).abs() <= 0.001 }
  claim if gaps.at_end { ((drawn.1 - to).length() * scale - 2.0).abs() <= 0.001 }

  spec length = (to - from).length()
  moves_2_mm(from, to, length, scale)
  moves_2_mm(to, from, length, scale)
}

// On a shorter line, it's a third.
pub proof fn short_gap_is_a_third(gaps: Gaps, from: Flat, to: Flat, percent: Percent) {
  require (to - from).length() * (F64(percent) / 100.0) < 6.0

  spec drawn = gaps.shorten(from, to, percent)
  claim if gaps.at_start { identical(drawn.0, from.mix(to, 1.0 / 3.0)) }
  claim if gaps.at_end { identical(drawn.1, to.mix(from, 1.0 / 3.0)) }
}

// This is 10 m, and the longest sheet is under 6.
spec fn is_in_reach(place: Flat) -> Bool { place.x.abs() <= 1e4 and place.y.abs() <= 1e4 }
