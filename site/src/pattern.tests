import ./measuring { depth_inside }
import ./presets { Preset }
import ./samples { Sketch, profile_of }
import ./sheet { PleatCount }
import ./spans { Depth }

test "however it's cut, a mark ends at the edge, or where ridges and valleys differ by two" (
  sketch: Sketch,
  pleats: PleatCount,
  depth: Depth,
  outline: Outline,
) {
  pattern = Pattern(Sheet(sketch.profile(), pleats, depth, 150), outline)
  var balances = Map<(u64, u64), Int>()
  for mark in pattern.marks {
    for end in [mark.from, mark.to] {
      expect depth_inside(pattern.edge, end) > -1e-6
      if depth_inside(pattern.edge, end) < 1e-6 { continue }
      balances.get_or_insert((end.x.bits(), end.y.bits()), 0) += if mark.crease.fold == :ridge {
        1
      } else {
        -1
      }
    }
  }

  expect pattern.marks.size > 0 and balances.all((_, balance) => balance.abs() == 2)
}

fn distance_to(mark: Mark, place: Flat) -> F64 {
  along = mark.to - mark.from
  share = if along.length() == 0.0 {
    0.0
  } else {
    (place - mark.from).dot(along) / along.length_squared()
  }

  (mark.from.mix(mark.to, share.clamp(0.0, 1.0)) - place).length()
}

// Walks along each of the sheet's creases, which has to be marked just where it's inside the edge.
fn expect_marked_inside(sheet: Sheet, outline: Outline) {
  pattern = Pattern(sheet, outline)
  for crease in creases_of(sheet) {
    (from, to) = (sheet.flat(crease.from), sheet.flat(crease.to))
    marks = pattern.marks.filter(mark => mark.crease == crease)
    expect marks.size <= 1
    for mark in marks {
      whole = Mark { crease, from, to }
      expect distance_to(whole, mark.from) < 1e-6 and distance_to(whole, mark.to) < 1e-6
    }

    for step in 0..=8 {
      place = from.mix(to, F64(step) / 8.0)
      inside_by = depth_inside(pattern.edge, place)
      is_marked = marks.any(mark => distance_to(mark, place) < 1e-6)
      if inside_by.abs() > 1e-5 { expect is_marked == (inside_by > 0.0) }
    }
  }
}

type FewPleats = Int where 1 <= it <= 6

test "every crease is marked wherever it's inside the leaf" (
  sketch: Sketch,
  pleats: FewPleats,
  depth: Depth,
) {
  expect_marked_inside(Sheet(sketch.profile(), pleats, depth, 150), :leaf)
}

test "every crease of a preset is marked, however it's cut" {
  for preset in Preset.all {
    for outline in Outline.all { expect_marked_inside(preset.design().sheet(), outline) }
  }
}

test "a crease that only passes through the leaf is marked, though both its ends are cut away" {
  sheet = Sheet(profile_of([(0, 0), (200, 0)]), 20, 100, 300)
  expect Pattern(sheet, :leaf).marks.size == 39
  expect_marked_inside(sheet, :leaf)
}

test "every outline is convex, and reaches all four sides of the sheet" {
  // Each of the four strips is 8 mm deep and 15 across.
  sheet = Sheet(profile_of([(0, 0), (200, 0)]), 2, 80, 60)
  for outline in Outline.all {
    edge = Pattern(sheet, outline).edge
    for corner in edge { expect depth_inside(edge, corner).abs() < 1e-9 }
    (xs, ys) = (edge.map(corner => corner.x), edge.map(corner => corner.y))
    expect xs.min() == 0.0 and xs.max() == 68.0 and ys.min() == 0.0 and ys.max() == 200.0
  }
}

test "a pattern at 100% is just as it was" (sketch: Sketch, pleats: FewPleats, outline: Outline) {
  pattern = Pattern(Sheet(sketch.profile(), pleats, 100, 150), outline)
  expect pattern.at_size(100) == pattern
}
