import vectors { Vec3, vec2 }
import ./design { DepthMm, Design }
import ./measuring { depth_inside }
import ./model { Facet, Model }
import ./outline { Outline }
import ./plain { Plain }
import ./pose { Place }
import ./presets { Preset }
import ./profile { Profile }
import ./samples { Sketch, points_of, profile_of }
import ./sheet { Sheet, SpreadMm }
import ./spans { Depth }

fn clash_of(pairs: [(Int, Int)], depth: Depth) -> Corner? {
  find_clash(Form(Sheet(profile_of(pairs), 3, depth, 100), 1.0), :rectangle)
}

test "a loop clashes where it crosses" {
  place = clash_of([(0, 50), (100, 50), (100, 100), (50, 100), (50, 0)], 200) else panic("missed")
  expect (place - vec2(50.0, 50.0)).length() < 1e-6
}

test "deep pleats can clash where the profile doesn't" {
  hook = [(0, 50), (100, 50), (100, 100), (50, 100), (50, 55)]
  expect clash_of(hook, 90) is none and clash_of(hook, 120) is not none
}

test "ends that run side by side clash if the ridges of one face those of the other" {
  // The ends overlap for 80 mm, and are 6 mm apart.
  ring = [(160, 20), (20, 20), (120, 150), (220, 26), (80, 26)]
  place = clash_of(ring, 200) else panic("missed")
  expect 80.0 <= place.x <= 160.0 and place.y.is_near(23.0, 0.01)
  expect clash_of(ring, 50) is none
}

test "a line clashes if it runs along itself, and then leaves on the far side" {
  loop_over = [(0, 60), (220, 60), (220, 140), (60, 140), (60, 60), (120, 60), (120, 10)]
  expect clash_of(loop_over, 100) is not none
}

test "ends that nest, or whose ridges only touch, don't clash" {
  for y in [20, 21, 26] {
    expect clash_of([(160, 20), (20, 20), (40, 150), (200, 150), (220, y), (80, y)], 100) is none
  }

  ring = [(160, 20), (20, 20), (120, 150), (220, 26), (80, 26)]
  expect clash_of(ring, 60) is none and clash_of(ring, 70) is not none
}

test "no preset clashes, though the lampshade's ends meet" {
  for preset in Preset.all {
    design = preset.design()
    expect find_clash(Form(design.sheet(), 1.0), design.outline) is none
  }
}

// The tests below hold the warning up to the solid model, with all its strips.

// How far inside a facet's edges a place in its plane is.
fn inset(facet: Facet, place: Place) -> F64 {
  var distances = List<F64>()
  for i, from in facet.corners {
    side = facet.corners[(i + 1) % facet.corners.size] - from

    // A cut through a corner can leave a side that's too short to have a direction.
    if side.length() < 1e-6 { continue }
    distances.push(side.cross(place - from).dot(facet.normal) / side.length())
  }

  distances.min() else -1e9
}

fn height_over(facet: Facet, place: Place) -> F64 { (place - facet.corners[0]).dot(facet.normal) }

// Whether a diagonal of one facet goes through the other, half a millimeter inside both.
fn pierces(one: Facet, other: Facet) -> Bool {
  one.corners.any(from => one.corners.any(to => {
    (above, below) = (height_over(other, from), -height_over(other, to))
    if above < 0.5 or below < 0.5 { return false }
    place = from.mix(to, above / (above + below))
    inset(one, place) > 0.5 and inset(other, place) > 0.5
  }))
}

// Whether a facet has paper at this place in the side view, and if so, where.
fn paper_at(facet: Facet, spot: Corner) -> Place? {
  if facet.corners.size < 3 { return none }
  place = Vec3.of(spot, -height_over(facet, Vec3.of(spot, 0.0)) / facet.normal.z)
  if inset(facet, place) > -0.01 { place } else { none }
}

// Whether two facets that aren't neighbors come together at this place in the side view.
fn meet_at(strip: [Facet], spot: Corner) -> Bool {
  for i, facet in strip {
    place = paper_at(facet, spot) else continue
    for j, other in strip {
      if (i - j).abs() > 1
          and inset(other, place) > -0.25
          and height_over(other, place).abs() < 0.25 {
        return true
      }
    }
  }

  false
}

fn expect_warned_rightly(design: Design) {
  form = Form(design.sheet(), 1.0)
  model = Model(form, design.outline, false)
  facets = model.strips.flat_map(strip => strip.filter(facet => facet.corners.size >= 3))
  if find_clash(form, design.outline) is some(spot) {
    expect model.strips.any(strip => meet_at(strip, spot - model.stance.center.xy()))
  } else {
    expect not facets.any(one => facets.any(other => pierces(one, other)))
  }
}

// A ring whose ends come close to each other, which a Sketch's seldom do.
type Across = Int where 40 <= it <= 200
type Up = Int where 20 <= it <= 32
type Tilt = Int where -1 <= it <= 1
data Ring { start: (Across, Up), end: (Across, Up), tilts: (Tilt, Tilt), has_gable: Bool }

fn Ring.profile(self) -> Profile {
  top: List<(Int, Int)> = if @has_gable { [(120, 150)] } else { [(40, 150), (200, 150)] }
  left: List<(Int, Int)> = [@start, (20, @start.1 + @tilts.0)]
  right: List<(Int, Int)> = [(220, @end.1 + @tilts.1), @end]
  profile_of(left + top + right)
}

type FewPleats = Int where 1 <= it <= 3

test "any line is warned of just if its paper runs into itself" (
  sketch: Sketch,
  pleats: FewPleats,
  depth_mm: DepthMm,
  spread_mm: SpreadMm,
  outline: Outline,
) {
  expect_warned_rightly(Design { profile: sketch.profile(), pleats, depth_mm, spread_mm, outline })
}

test "a ring is warned of just if its paper runs into itself" (
  ring: Ring,
  pleats: FewPleats,
  spread_mm: SpreadMm,
  outline: Outline,
) {
  for depth_mm in [1, 5, 12, 40] {
    expect_warned_rightly(Design { profile: ring.profile(), pleats, depth_mm, spread_mm, outline })
  }
}

// The tests below are of paper that meets exactly, where no facet need go through another. They ask
// a plain model whether it crosses itself however its ends are laid: one a hair over, or a hair
// under.

// It tries this many threads each way on each facet. A crossing counts if it's at least this far
// inside the cut edge and the strip's sides, so a margin below 0 takes in near misses.
fn must_cross(design: Design, count: Int, margin_mm: F64) -> Bool {
  sheet = design.sheet()
  plain = Plain.of(sheet)
  edge = polygon.wound(design.outline.edge(sheet))
  shares = List.filled_by(count, i => F64(i) / F64(count - 1))
  (left, right) = (margin_mm / sheet.strip_mm(), 1.0 - margin_mm / sheet.strip_mm())
  threads = shares.flat_map(share => {
    x = left + (right - left) * share
    [(vec2(x, 0.0), vec2(x, 1.0)), (vec2(left, share), vec2(right, share))]
  })

  [0.001, -0.001].all(lift => threads.any(((from, to)) => {
    crossings = plain.with_end_lifted(lift).crossings(design.pleats, from, to)
    crossings.any(places => places.all(place => depth_inside(edge, place) > margin_mm))
  }))
}

// Ways from the first span to the last, which both lie on y = 0 between x = 1 and 13. Some stay on
// one side of that line, and some go round its end to the other.
const ways_round: List<List<(Int, Int)>> = [
  [(7, 4)],
  [(14, 4), (0, 4)],
  [(0, 4), (14, 4)],
  [(14, 2), (7, 4), (0, 2)],
  [(14, 4), (14, -4)],
  [(14, 3), (14, -3), (0, -3)],
]

// A step along the line, which may slant, and a step away from it. The sheet's angles round
// differently for each, which leaves the ends a little over or under each other.
type Run = Int where 11 <= it <= 14
type Rise = Int where 0 <= it <= 3
type Height = Int where 10 <= it <= 15

test "ends that lie on one line are warned of just if neither can be laid over the other" (
  run: Run,
  rise: Rise,
  height: Height,
  pleats: FewPleats,
  depth_mm: DepthMm,
  outline: Outline,
) {
  set_time_limit(120s)
  for way in ways_round {
    for (start, bend) in [(1, 5), (1, 9), (5, 9), (5, 13)] {
      for (last_bend, end) in List.filled_by(16, i => (1 + i / 4 * 4, 1 + i % 4 * 4)) {
        drawn: List<(Int, Int)> = [(start, 0), (bend, 0)] + way + [(last_bend, 0), (end, 0)]
        pairs = drawn.map(((x, y)) => (x * run, 60 + x * rise + y * height))
        profile = Profile.through(points_of(pairs)) else continue
        design = Design { profile, pleats, depth_mm, spread_mm: 100, outline }

        // Ends whose pleats don't nest may touch at one point, where their bends meet. No rule says
        // whether that's warned of.
        do_nest = (way.size % 2 == 0) == (end > last_bend)
        if find_clash(Form(design.sheet(), 1.0), outline) is none {
          expect not must_cross(design, 20, 0.5)
        } else if do_nest or last_bend != bend {
          // Most crossings are found by a few threads, but one at a corner can be tiny.
          expect [20, 2000].any(count => must_cross(design, count, -0.2))
        }
      }
    }
  }
}
