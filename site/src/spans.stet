// Measures a profile, and finds how deep its pleats can be.
//
// A bend is a reverse fold, in which the pleats are reflected in the plane that halves the turn. A
// pleat that stands off the profile by half the depth meets that plane early or late, by half the
// depth times the cotangent of half the turn. So the crease zigzags, and further at a gentler bend.
//
// Lengths on the sheet are whole nanometers, so that the rules about them are exact.
import ./profile { Point, Profile, turn_at }

pub const nm_per_mm = 1_000_000

// Zigzags stay this far apart, since fingers need some paper between two creases.
pub const clearance = 2 * nm_per_mm

// The depth of the pleats, from ridge to valley, in tenths of a millimeter.
pub const max_depth_tenths = 400
pub type Depth = Int where 1 <= it <= max_depth_tenths

// How far a zigzag's tips reach for each tenth of a millimeter of depth. It's positive at a turn to
// the left, and 0 stands for the sheet's straight edge. The limits here follow from a profile's.
pub type Lean = Int where -3_100_000 <= it <= 3_100_000
pub type SpanLength = Int where 10 * nm_per_mm <= it <= 300 * nm_per_mm

// A right angle's zigzag reaches half the depth.
const right_angle_lean = F64(nm_per_mm / 10 / 2)

// One straight piece of the profile, with the lean of the zigzag at each of its ends.
pub data Span { length: SpanLength, start: Lean, end: Lean }

pub fn Span.length_mm(self) -> F64 { F64(@length) / F64(nm_per_mm) }

pub fn spans_of(profile: Profile) -> List<Span> {
  claim result.size == profile.points.size - 1
  claim result[0].start == 0 and result[result.size - 1].end == 0
  claim every i in 1..result.size { result[i].start == result[i - 1].end }

  points = profile.points
  List.filled_by(points.size - 1, i => Span {
    length: whole(distance(points[i], points[i + 1]) * F64(nm_per_mm)),
    start: lean_at(profile, i),
    end: lean_at(profile, i + 1),
  })
}

fn lean_at(profile: Profile, index: Int) -> Lean {
  if not profile.is_bend(index) { return 0 }
  (before, point, after) =
    (profile.points[index - 1], profile.points[index], profile.points[index + 1])

  turn = turn_at(before, point, after)
  lengths = distance(before, point) * distance(point, after)
  cotangent_of_half = (lengths + F64(turn.cosine)) / F64(turn.sine)
  whole(cotangent_of_half * right_angle_lean)
}

// The cotangent of half the turn that has this lean.
pub fn cotangent_of(lean: Lean) -> F64 { F64(lean) / right_angle_lean }

fn distance(a: Point, b: Point) -> F64 { F64(a.distance_squared(b)).sqrt() }

fn whole(x: F64) -> Int {
  x.round().to_int() else panic("a profile's measures are finite")
}

// The ridges and valleys swap at each bend. So two turns the same way give zigzags that point at
// each other, while two opposite turns give zigzags that nest.
fn Span.closing(self) -> Int { (@start + @end).abs() }

pub fn Span.has_room(self, depth: Depth) -> Bool { depth * @closing() + clearance <= @length }

pub fn Span.deepest(self) -> Depth {
  claim every depth: Depth { @has_room(depth) == (depth <= result) }

  if @closing() == 0 { return max_depth_tenths }
  min((@length - clearance) / @closing(), max_depth_tenths)
}

// The wanted depth if every span has room for it, and otherwise the deepest that they all allow.
pub fn fit_depth(spans: [Span], wanted: Depth) -> Depth {
  claim result <= wanted
  claim every span in spans { span.has_room(result) }
  claim result == wanted or any span in spans { not span.has_room(result + 1) }

  var depth = wanted
  for span in spans { depth = min(depth, span.deepest()) }
  depth
}
