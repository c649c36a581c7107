import ./plain { Plain }
import ./profile { Point, Profile }
import ./samples { Sketch, extreme_profiles, profile_of }
import ./sheet { PleatCount, SpreadMm }
import ./spans { Depth }

fn expect_like_plain(sheet: Sheet, percent: Percent) {
  plain = Plain.of(sheet)

  // Half a hundredth is the figure's rounding, and the page rounds a zigzag's reach too.
  for first in 1..sheet.spans.size - 1 {
    expected = plain.distance_after(first) * F64(percent)
    expect F64(hundredths_after(sheet, first, percent))
      .is_near(expected, 0.5 + 0.1 * F64(percent) / 100.0)
  }
}

// Short spans and gentle bends, which give the steep zigzags that a Sketch seldom has.
type Run = Int where 10 <= it <= 40
type Rise = Int where -4 <= it <= 4
data Wave { steps: List<(Run, Rise)> }

fn Wave.profile(self) -> Profile {
  var profile = profile_of([(0, 90), (30, 90)])
  for (run, rise) in @steps {
    last = profile.points[profile.points.size - 1]
    next = Point { x: last.x + run, y: last.y + rise }
    profile = profile.with_inserted(profile.points.size, next) else continue
  }

  profile
}

test "each distance is that of a plain model, which measures across every strip" (
  sketch: Sketch,
  wave: Wave,
  pleats: PleatCount,
  depth: Depth,
  spread: SpreadMm,
  percent: Percent,
) {
  for profile in [sketch.profile(), wave.profile()] {
    for size in [100, percent] {
      expect_like_plain(Sheet(profile, pleats, depth, spread), size)
    }
  }
}

test "the distances are those of the plain model at the limits" {
  for profile in extreme_profiles() {
    for (pleats, depth, spread) in [(1, 1, 300), (1, 400, 300), (20, 1, 40), (20, 400, 40)] {
      for size in [1, 100, 400] {
        expect_like_plain(Sheet(profile, pleats, depth, spread), size)
      }
    }
  }
}

test "none of what the warning suggests brings zigzags closer" (
  wave: Wave,
  pleats: PleatCount,
  depth: Depth,
  spread: SpreadMm,
) {
  sheet = Sheet(wave.profile(), pleats, depth, spread)
  pair = find_close_pair(sheet, 100) else return
  for eased in [
    Sheet(sheet.profile, max(pleats - 1, 1), depth, spread),
    Sheet(sheet.profile, pleats, max(sheet.depth - 10, 1), spread),
    Sheet(sheet.profile, pleats, depth, min(spread + 10, 300)),
  ] {
    expect hundredths_after(eased, pair.first, 100) >= pair.hundredths
  }
}

test "the closest pair is named, and the first of those that tie" {
  // The steps are 12, 10 and 10 mm long, and are otherwise alike.
  stairs =
    profile_of([(0, 0), (44, 4), (56, 4), (100, 8), (110, 8), (154, 12), (164, 12), (208, 16)])

  sheet = Sheet(stairs, 20, 20, 40)
  expect hundredths_after(sheet, 1, 100) < 100
  expect hundredths_after(sheet, 3, 100) == hundredths_after(sheet, 5, 100)
  expect find_close_pair(sheet, 100)?.first == 3
}

test "a zigzag that's close to an end of the sheet isn't a pair" {
  expect find_close_pair(Sheet(profile_of([(0, 0), (10, 0), (110, 4)]), 20, 400, 40), 100) is none
}
