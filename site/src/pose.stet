// Puts a facet in space. A pose can only turn and shift it, so the facet keeps its size and shape.
import vectors { Vec3, vec3 }
import ./sheet { Flat }

part proofs/pose

// A place in millimeters. The profile is in the plane of x and y, and z goes across the pleats.
pub type Place = Vec3<F64>

// This is far more than the longest sheet, and only serves to bound the rounding.
pub const reach_mm = 20_000.0

pub type Direction { pub readonly x: F64, pub readonly y: F64 }
  claim @x.abs() <= 1.01 and @y.abs() <= 1.01 and (@x * @x + @y * @y - 1.0).abs() <= 1e-14

pub fn Direction.at(radians: F64) -> Direction { Direction.toward(radians.cos(), radians.sin()) }

// Scales a step to a length of 1. The prover can't tell how sin and cos round, so theirs is too.
pub fn Direction.toward(x: F64, y: F64) -> Direction {
  require x.abs() <= 200.0, y.abs() <= 200.0, x * x + y * y >= 1e-4
  claim (result.x * (x * x + y * y).sqrt() - x).abs() <= 1e-12
  claim (result.y * (x * x + y * y).sqrt() - y).abs() <= 1e-12

  length = (x * x + y * y).sqrt()
  Direction { x: x / length, y: y / length }
}

// The slope of a strip of this width, which ends this much higher than it begins.
pub fn Direction.climbing(height: F64, width: F64) -> Direction {
  require 1.0 <= width <= 200.0, 0.0 <= height <= width
  claim (result.y * width - height).abs() <= 1e-9

  sine = min(height / width, 1.0)
  cosine = (1.0 - sine * sine).sqrt()
  Direction.toward(cosine, sine)
}

pub fn Direction.flipped(self) -> Direction {
  claim (result.x - @x).abs() <= 2e-12 and (result.y + @y).abs() <= 2e-12

  prove ((@x * @x + -@y * -@y).sqrt() - 1.0).abs() <= 1e-13
  Direction.toward(@x, -@y)
}

// Turns to the left, by twice the angle from the x axis to (run, rise).
pub fn Direction.bent(self, run: F64, rise: F64) -> Direction {
  require 0.01 <= run.abs() <= 62.0, 0.0 <= rise <= 1.0
  claim mirrors(self, result, run, rise)

  half = Direction.toward(run, rise)
  halfway = @turned(half)
  after = halfway.turned(half)
  proof turns_back(halfway, half, after)
  proof scales(self, after, half, (run * run + rise * rise).sqrt(), run, rise)
  after
}

fn Direction.turned(self, turn: Direction) -> Direction {
  claim is_turned(self, turn, result)

  (x, y) = (@x * turn.x - @y * turn.y, @y * turn.x + @x * turn.y)
  prove (x * x + y * y - 1.0).abs() <= 1e-12
  prove ((x * x + y * y).sqrt() - 1.0).abs() <= 2e-12
  Direction.toward(x, y)
}

spec fn is_turned(before: Direction, turn: Direction, after: Direction) -> Bool {
  (after.x - (before.x * turn.x - before.y * turn.y)).abs() <= 1e-11
    and (after.y - (before.y * turn.x + before.x * turn.y)).abs() <= 1e-11
}

// Going `run` along `before` and `rise` to its left ends at the same place as going `run` along
// `after` and `rise` to its right.
pub spec fn mirrors(before: Direction, after: Direction, run: F64, rise: F64) -> Bool {
  ((before.x * run - before.y * rise) - (after.x * run + after.y * rise)).abs() <= 1e-8
    and ((before.y * run + before.x * rise) - (after.y * run - after.x * rise)).abs() <= 1e-8
}

// `heading` is the way that the facet runs in the side view, and `slope` is how it tilts toward the
// printed face. `origin` is where the sheet's corner would be if the whole sheet moved with it.
pub data Pose { origin: Place, heading: Direction, slope: Direction }
  where origin.x.abs() <= reach_mm and origin.y.abs() <= reach_mm and origin.z.abs() <= reach_mm

// The pose that puts this point of the sheet at this place.
pub fn Pose.pinning(flat: Flat, place: Place, heading: Direction, slope: Direction) -> Pose {
  require flat.x.abs() <= 6401.0, flat.y.abs() <= 5701.0
  require place.x.abs() <= 7100.0, place.y.abs() <= 7100.0, place.z.abs() <= 7100.0
  claim never panics

  unshifted = Pose { origin: vec3(0.0, 0.0, 0.0), heading, slope }
  Pose { origin: place - unshifted.place(flat), heading, slope }
}

pub fn Pose.place(self, flat: Flat) -> Place {
  rise = @slope.y * flat.x
  vec3(
    @origin.x + @heading.x * flat.y - @heading.y * rise,
    @origin.y + @heading.y * flat.y + @heading.x * rise,
    @origin.z + @slope.x * flat.x,
  )
}

// The way that the printed face looks.
pub fn Pose.normal(self) -> Place {
  vec3(-@heading.y * @slope.x, @heading.x * @slope.x, -@slope.y)
}

// Any two points of a facet are as far apart in the model as on the sheet. The squares of the two
// distances differ by no more than half a thousandth of a square millimeter.
pub proof fn keeps_distances(pose: Pose, a: Flat, b: Flat) {
  require a.x.abs() <= reach_mm, a.y.abs() <= reach_mm, b.x.abs() <= reach_mm, b.y.abs() <= reach_mm
  claim ((pose.place(a) - pose.place(b)).length_squared() - (a - b).length_squared()).abs() <= 5e-4
  claim is_in_room(pose.place(a)) and is_in_room(pose.place(b))
}

pub spec fn are_within(a: Place, b: Place, mm: F64) -> Bool {
  (a.x - b.x).abs() <= mm and (a.y - b.y).abs() <= mm and (a.z - b.z).abs() <= mm
}

// The squares of the two distances differ by no more than a thousandth of a square millimeter.
pub spec fn are_as_far_apart(a: Place, b: Place, flat_a: Flat, flat_b: Flat) -> Bool {
  ((a - b).length_squared() - (flat_a - flat_b).length_squared()).abs() <= 1e-3
}

// Rounding can only be bounded for numbers that are.
pub spec fn is_in_room(place: Place) -> Bool {
  place.x.abs() <= 7e4 and place.y.abs() <= 7e4 and place.z.abs() <= 7e4
}
