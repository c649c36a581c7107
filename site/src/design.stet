// All that the folder chooses. The sheet and the form are worked out from it, and never write to
// it.
import ./display { Display }
import ./outline { Outline }
import ./profile { Profile }
import ./sheet { PleatCount, Sheet, SpreadMm, is_crowded }
import ./size { SizePercent }
import ./spans { max_depth_tenths }

pub const max_depth_mm = max_depth_tenths / 10

pub type DepthMm = Int where 1 <= it <= max_depth_mm

pub data Design {
  profile: Profile,
  pleats: PleatCount,
  // This is the depth that was asked for, which the pleats go back to whenever there's room.
  depth_mm: DepthMm,
  spread_mm: SpreadMm,
  outline: Outline = :rectangle,
  display: Display = Display {},
  // The lengths above are at 100%, and so is the sheet.
  size: SizePercent = 100,
}

pub fn Design.sheet(self) -> Sheet {
  claim result.profile == @profile and result.pleats == @pleats and result.spread_mm == @spread_mm

  // The pleats are as deep as she asked, unless a tenth of a millimeter more would crowd a zigzag.
  claim result.depth <= @depth_mm * 10
  claim result.depth == @depth_mm * 10
    or any span in result.spans { is_crowded(span, result.depth + 1) }
  claim never panics

  Sheet(@profile, @pleats, @depth_mm * 10, @spread_mm)
}

// The spans whose zigzags keep the pleats from being as deep as was asked.
pub fn Design.tightest_spans(self) -> List<Int> {
  spec shown = @sheet()
  claim result.is_empty() == (shown.depth == @depth_mm * 10)
  claim every i in result {
    0 <= i < shown.spans.size and is_crowded(shown.spans[i], shown.depth + 1)
  }

  claim every i, span in shown.spans {
    if shown.depth < @depth_mm * 10 and is_crowded(span, shown.depth + 1) { result.has(i) }
  }

  sheet = @sheet()
  if sheet.depth == @depth_mm * 10 { return [] }

  var tightest = List<Int>()
  for i, span in sheet.spans {
    invariant every j in tightest { 0 <= j < i and not sheet.spans[j].has_room(sheet.depth + 1) }
    invariant every j in 0..i { sheet.spans[j].has_room(sheet.depth + 1) or tightest.has(j) }

    if not span.has_room(sheet.depth + 1) { tightest.push(i) }
  }

  tightest
}

// Size never changes the shape, since the creases and the form are made from the sheet.
pub proof fn size_keeps_the_sheet(design: Design, size: SizePercent) {
  claim identical(Design { ..design, size }.sheet(), design.sheet())
}
