// Stops a crease short of its meeting points, where four scores could wear through the paper.
import ./sheet { Flat }
import ./size { Percent, scale_of }

const gap_mm = 2.0

// A shorter line could be lost when its ends are written to a hundredth, on a sheet that's at 400%.
const least_line_mm = 0.1

// Which of a line's ends have a gap.
pub data Gaps { at_start: Bool, at_end: Bool }

fn Gaps.count(self) -> F64 {
  (if @at_start { 1.0 } else { 0.0 }) + (if @at_end { 1.0 } else { 0.0 })
}

// What's drawn of a line. It's at 100%, with gaps that come to 2 mm at the size that's given.
pub fn Gaps.shorten(self, from: Flat, to: Flat, percent: Percent) -> (Flat, Flat) {
  share = @share_of((to - from).length() * scale_of(percent))
  (
    if @at_start { from.mix(to, share) } else { from },
    if @at_end { to.mix(from, share) } else { to },
  )
}

// How much of a line each gap takes. Every crease has to stay in the pattern, so one that has no
// room for full gaps gets narrower ones.
fn Gaps.share_of(self, length_mm: F64) -> F64 {
  has_room = length_mm - @count() * gap_mm >= least_line_mm
  if has_room { gap_mm / length_mm } else { 1.0 / 3.0 }
}
