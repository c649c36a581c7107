// Measures a profile, and finds how deep its pleats can be.
//
// A bend is a reverse fold, in which the pleats are reflected in the plane that halves the turn. A
// pleat that stands off the profile by half the depth meets that plane early or late, by half the
// depth times the cotangent of half the turn. So the crease zigzags, and further at a gentler bend.
//
// Lengths on the sheet are whole nanometers, so that the rules about them are exact.
import ./profile { Point, Profile, Turn, turn_at }

pub const nm_per_mm = 1_000_000

// Zigzags stay this far apart, since fingers need some paper between two creases.
pub const clearance = 2 * nm_per_mm

// The depth of the pleats, from ridge to valley, in tenths of a millimeter.
pub const max_depth_tenths = 400
pub type Depth = Int where 1 <= it <= max_depth_tenths

// How far a zigzag's tips reach for each tenth of a millimeter of depth. It's positive at a turn to
// the left, and 0 stands for the sheet's straight edge. The limits here follow from a profile's.
pub type Lean = Int where -3_100_000 <= it <= 3_100_000
pub type SpanLength = Int where 10 * nm_per_mm <= it <= 300 * nm_per_mm

// A right angle's zigzag reaches half the depth.
const right_angle_lean = F64(nm_per_mm / 10 / 2)

// One straight piece of the profile, with the lean of the zigzag at each of its ends.
pub data Span { length: SpanLength, start: Lean, end: Lean }

pub fn Span.length_mm(self) -> F64 { F64(@length) / F64(nm_per_mm) }

pub fn spans_of(profile: Profile) -> List<Span> {
  claim never panics
  claim result.size == profile.points.size - 1
  claim result[0].start == 0 and result[result.size - 1].end == 0
  claim every i in 1..result.size { result[i].start == result[i - 1].end }
  claim every i, span in result {
    is_length_of(span.length, profile.points[i], profile.points[i + 1])
  }

  claim every i in 1..result.size {
    is_lean_of(
      result[i].start,
      turn_at(profile.points[i - 1], profile.points[i], profile.points[i + 1]),
    )
  }

  points = profile.points
  List.filled_by(points.size - 1, i => Span {
    length: length_of(points[i].distance_squared(points[i + 1])),
    start: lean_at(profile, i),
    end: lean_at(profile, i + 1),
  })
}

// It's the distance between the points, to within a nanometer.
spec fn is_length_of(length: Int, from: Point, to: Point) -> Bool {
  (F64(length) - F64(from.distance_squared(to)).sqrt() * 1e6).abs() <= 1.0
}

// A lean has its turn's sign, and is as large as the cotangent of half the turn makes it.
spec fn is_lean_of(lean: Lean, turn: Turn) -> Bool {
  lean != 0
    and (lean > 0) == (turn.sine > 0)
    and halves(lean.abs(), F64(turn.cosine) / F64(turn.sine.abs()))
}

// This is the formula for the cotangent of twice an angle, run on the one that a lean stands for.
spec fn halves(lean: Int, cotangent: F64) -> Bool {
  half = F64(lean) / 50_000.0
  (half * half - 1.0 - 2.0 * half * cotangent).abs() <= 1e-3
}

fn length_of(squared: Int) -> SpanLength {
  require 100 <= squared <= 90_000
  claim never panics
  claim (F64(result) - F64(squared).sqrt() * 1e6).abs() <= 1.0

  whole(F64(squared).sqrt() * F64(nm_per_mm))
}

fn lean_at(profile: Profile, index: Int) -> Lean {
  if not profile.is_bend(index) { return 0 }
  lean_of(turn_at(profile.points[index - 1], profile.points[index], profile.points[index + 1]))
}

fn lean_of(turn: Turn) -> Lean {
  require 1 <= turn.sine.abs() <= 200_000,
    turn.cosine.abs() <= 200_000,
    turn.cosine.abs() <= 30 * turn.sine.abs()
  claim never panics
  claim is_lean_of(result, turn)

  lean = left_lean(F64(turn.cosine) / F64(turn.sine.abs()))
  if turn.sine > 0 { lean } else { -lean }
}

// The lean of a turn to the left that has this cotangent.
fn left_lean(cotangent: F64) -> Lean {
  require cotangent.abs() <= 30.001
  claim never panics
  claim result > 0 and halves(result, cotangent)

  cosecant = (1.0 + cotangent * cotangent).sqrt()
  prove cosecant <= 30.1
  prove cosecant + cotangent >= 0.01
  lean = whole((cosecant + cotangent) * right_angle_lean)
  proof doubles_back(F64(lean) / 50_000.0, cotangent, cosecant)
  lean
}

// The cotangent of half an angle is the angle's cotangent plus its cosecant.
proof fn doubles_back(half: F64, cotangent: F64, cosecant: F64) {
  require half.abs() <= 61.0, cotangent.abs() <= 30.001, 0.0 <= cosecant <= 30.1
  require (half - cosecant - cotangent).abs() <= 1.1e-5
  require (cosecant * cosecant - 1.0 - cotangent * cotangent).abs() <= 1e-10
  claim (half * half - 1.0 - 2.0 * half * cotangent).abs() <= 1e-3

  // The error is a difference of two squares, one of whose factors is tiny.
  prove (half - cotangent + cosecant).abs() <= 61.0
  prove ((half - cosecant - cotangent) * (half - cotangent + cosecant)).abs() <= 8e-4
}

// The cotangent of half the turn that has this lean.
pub fn cotangent_of(lean: Lean) -> F64 { F64(lean) / right_angle_lean }

fn whole(x: F64) -> Int {
  x.round().to_int() else panic("a profile's measures are finite")
}

// The ridges and valleys swap at each bend. So two turns the same way give zigzags that point at
// each other, while two opposite turns give zigzags that nest.
fn Span.closing(self) -> Int { (@start + @end).abs() }

pub fn Span.has_room(self, depth: Depth) -> Bool { depth * @closing() + clearance <= @length }

pub fn Span.deepest(self) -> Depth {
  claim every depth: Depth { @has_room(depth) == (depth <= result) }

  if @closing() == 0 { return max_depth_tenths }
  min((@length - clearance) / @closing(), max_depth_tenths)
}

// The wanted depth if every span has room for it, and otherwise the deepest that they all allow.
pub fn fit_depth(spans: [Span], wanted: Depth) -> Depth {
  claim result <= wanted
  claim every span in spans { span.has_room(result) }
  claim result == wanted or any span in spans { not span.has_room(result + 1) }

  var depth = wanted
  for span in spans { depth = min(depth, span.deepest()) }
  depth
}
