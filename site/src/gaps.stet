// Stops a crease short of its meeting points, where four scores could wear through the paper.
import ./sheet { Flat }
import ./size { Percent, scale_of }

part proofs/gaps

const gap_mm = 2.0

// A shorter line could be lost when its ends are written to a hundredth, on a sheet that's at 400%.
const least_line_mm = 0.1

// Which of a line's ends have a gap.
pub data Gaps { at_start: Bool, at_end: Bool }

fn Gaps.count(self) -> F64 {
  (if @at_start { 1.0 } else { 0.0 }) + (if @at_end { 1.0 } else { 0.0 })
}

// What's drawn of a line. It's at 100%, with gaps that come to 2 mm at the size that's given.
pub fn Gaps.shorten(self, from: Flat, to: Flat, percent: Percent) -> (Flat, Flat) {
  claim @at_start or identical(result.0, from)
  claim @at_end or identical(result.1, to)

  share = @share_of((to - from).length() * scale_of(percent))
  (
    if @at_start { from.mix(to, share) } else { from },
    if @at_end { to.mix(from, share) } else { to },
  )
}

// How much of a line each gap takes. Every crease has to stay in the pattern, so one that has no
// room for full gaps gets narrower ones.
fn Gaps.share_of(self, length_mm: F64) -> F64 {
  has_room = length_mm - @count() * gap_mm >= least_line_mm
  if has_room { gap_mm / length_mm } else { 1.0 / 3.0 }
}

// Gaps only take ink away. What's drawn runs from one point of the line to a later one.
pub proof fn stays_on_its_line(gaps: Gaps, from: Flat, to: Flat, percent: Percent) {
  require is_in_reach(from), is_in_reach(to)

  spec drawn = gaps.shorten(from, to, percent)
  claim any share: F64 {
    0.0 < share < 1.0
      and (share < 0.5 or not (gaps.at_start and gaps.at_end))
      and identical(drawn.0, if gaps.at_start { from.mix(to, share) } else { from })
      and identical(drawn.1, if gaps.at_end { to.mix(from, share) } else { to })
  }
}

// No crease is left as a speck. What's drawn goes at least a third as far, across and along.
pub proof fn leaves_a_third(gaps: Gaps, from: Flat, to: Flat, percent: Percent) {
  require is_in_reach(from), is_in_reach(to)

  spec drawn = gaps.shorten(from, to, percent)
  claim (drawn.1.x - drawn.0.x).abs() >= (to.x - from.x).abs() / 3.0 - 1e-6
  claim (drawn.1.y - drawn.0.y).abs() >= (to.y - from.y).abs() / 3.0 - 1e-6
}

// A gap is 2 mm of real paper, on any line that has room for it.
pub proof fn gap_is_2_mm(gaps: Gaps, from: Flat, to: Flat, percent: Percent) {
  require is_in_reach(from), is_in_reach(to)

  spec scale = F64(percent) / 100.0

  require (to - from).length() * scale >= if gaps.at_start and gaps.at_end { 4.101 } else { 2.101 }

  spec drawn = gaps.shorten(from, to, percent)
  claim if gaps.at_start { ((drawn.0 - from).length() * scale - 2.0).abs() <= 0.001 }
  claim if gaps.at_end { ((drawn.1 - to).length() * scale - 2.0).abs() <= 0.001 }

  spec length = (to - from).length()
  moves_2_mm(from, to, length, scale)
  moves_2_mm(to, from, length, scale)
}

// This is 10 m, and the longest sheet is under 6.
spec fn is_in_reach(place: Flat) -> Bool { place.x.abs() <= 1e4 and place.y.abs() <= 1e4 }
