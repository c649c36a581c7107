// All that the folder chooses. The sheet and the form are worked out from it, and never write to
// it.
import ./display { Display }
import ./outline { Outline }
import ./profile { Profile }
import ./sheet { PleatCount, Sheet, Width }
import ./spans { max_depth_tenths }

pub const max_depth_mm = max_depth_tenths / 10

pub type DepthMm = Int where 1 <= it <= max_depth_mm

pub data Design {
  profile: Profile,
  pleats: PleatCount,
  // This is the depth that was asked for, which the pleats go back to whenever there's room.
  depth_mm: DepthMm,
  width_mm: Width,
  outline: Outline = :rectangle,
  display: Display = Display {},
}

pub fn Design.sheet(self) -> Sheet { Sheet(@profile, @pleats, @depth_mm * 10, @width_mm) }

// The spans whose zigzags keep the pleats from being as deep as was asked.
pub fn Design.tightest_spans(self) -> List<Int> {
  sheet = @sheet()
  if sheet.depth == @depth_mm * 10 { return [] }
  List.filled_by(sheet.spans.size, i => i).filter(i => sheet.spans[i].deepest() == sheet.depth)
}
