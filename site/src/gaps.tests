import vectors { vec2 }
import ./outline { Outline }
import ./paths
import ./pattern { Pattern }
import ./plain { with_gaps }
import ./presets { Preset }
import ./reading { pieces_of }
import ./samples { Sketch, extreme_profiles }
import ./sheet { Sheet, SpreadMm }
import ./spans { Depth }

fn drawn_of(length: F64, gaps: Gaps, percent: Percent) -> Text {
  (from, to) = gaps.shorten(vec2(0.0, 0.0), vec2(0.0, length), percent)
  paths.open([from, to])
}

const both = Gaps { at_start: true, at_end: true }
const first = Gaps { at_start: true, at_end: false }

test "a gap is 2 mm at the size that it's for" {
  expect drawn_of(30.0, both, 100) == "M0,2 0,28" and drawn_of(30.0, first, 100) == "M0,2 0,30"
  expect drawn_of(30.0, both, 400) == "M0,0.5 0,29.5" and drawn_of(30.0, both, 25) == "M0,8 0,22"
}

test "a gap is a third of a line that's under 6 mm, whether it has one gap or two" {
  expect drawn_of(6.03, both, 100) == "M0,2 0,4.03"
    and drawn_of(5.97, both, 100) == "M0,1.99 0,3.98"
  expect drawn_of(6.03, first, 100) == "M0,2 0,6.03"
    and drawn_of(5.97, first, 100) == "M0,1.99 0,5.97"
  expect drawn_of(12.0, both, 25) == "M0,4 0,8" and drawn_of(0.0, both, 100) == "M0,0 0,0"
}

test "the gaps are a third all the way down to the shortest lines" {
  for hundredths in 3..600 by 3 {
    whole = F64(hundredths) / 100.0
    (third, two_thirds) = (F64(hundredths / 3) / 100.0, F64(hundredths * 2 / 3) / 100.0)
    expect drawn_of(whole, both, 100) == "M0,{third} 0,{two_thirds}"
    expect drawn_of(whole, first, 100) == "M0,{third} 0,{whole}"
  }
}

fn expect_like_plain(sheet: Sheet, outline: Outline, percent: Percent) {
  pattern = Pattern(sheet, outline)
  (whole, gapped) = (pattern.at_size(percent), pattern.with_gaps(sheet, percent).at_size(percent))
  expect gapped.edge == whole.edge and gapped.width == whole.width and gapped.length == whole.length
  expect gapped.marks.map(mark => mark.crease) == whole.marks.map(mark => mark.crease)
  for i, expected in with_gaps(whole.marks.map(mark => [mark.from, mark.to])) {
    mark = gapped.marks[i]
    expect (mark.from - expected[0]).length() < 1e-6 and (mark.to - expected[1]).length() < 1e-6
  }
}

type FewPleats = Int where 1 <= it <= 4

test "the gaps are those of a plain model, however the sheet is cut and at any size" (
  sketch: Sketch,
  pleats: FewPleats,
  depth: Depth,
  spread: SpreadMm,
  outline: Outline,
  percent: Percent,
) {
  expect_like_plain(Sheet(sketch.profile(), pleats, depth, spread), outline, percent)
}

test "the gaps are those of a plain model on the presets, and on profiles at the limits" {
  (outline, percent) = (each(Outline.rectangle, Outline.leaf), each(4, 100, 400))
  for preset in Preset.all { expect_like_plain(preset.design().sheet(), outline, percent) }
  for profile in extreme_profiles() {
    expect_like_plain(Sheet(profile, 3, 400, 40), outline, percent)
  }
}

test "no crease of the Vault is lost or turned round as it's written, at any size" {
  sheet = Preset.vault.design().sheet()
  pattern = Pattern(sheet, :rectangle)
  for percent in 25..=400 {
    gapped = pattern.with_gaps(sheet, percent)

    // The screen has it at 100%, and the file at her size.
    for drawn in [gapped, gapped.at_size(percent)] {
      for i, mark in drawn.marks {
        written = pieces_of(paths.open([mark.from, mark.to]))[0]
        expect (written[1] - written[0]).dot(pattern.marks[i].to - pattern.marks[i].from) > 0.0
      }
    }
  }
}
