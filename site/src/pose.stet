// Puts a facet in space. A pose can only turn and shift it, so the facet keeps its size and shape.
import vectors { Vec3, vec3 }
import ./sheet { Flat }

// A place in millimeters. The profile is in the plane of x and y, and z goes across the pleats.
pub type Place = Vec3<F64>

// This is far more than the longest sheet, and only serves to bound the rounding.
const reach_mm = 20_000.0

pub type Direction { pub readonly x: F64, pub readonly y: F64 }
  claim @x.abs() <= 2.0 and @y.abs() <= 2.0 and (@x * @x + @y * @y - 1.0).abs() <= 1e-14

pub fn Direction.at(radians: F64) -> Direction { Direction.toward(radians.cos(), radians.sin()) }

// The prover can't tell how sin and cos round, so this scales what they give to a length of 1.
fn Direction.toward(x: F64, y: F64) -> Direction {
  require x.abs() <= 1.0, y.abs() <= 1.0, x * x + y * y >= 0.5

  length = (x * x + y * y).sqrt()
  Direction { x: x / length, y: y / length }
}

// `heading` is the way that the facet runs in the side view, and `slope` is how it tilts toward the
// printed face. `origin` is where the sheet's corner would be if the whole sheet moved with it.
pub data Pose { origin: Place, heading: Direction, slope: Direction }
  where origin.x.abs() <= reach_mm and origin.y.abs() <= reach_mm and origin.z.abs() <= reach_mm

pub fn Pose.place(self, flat: Flat) -> Place {
  rise = @slope.y * flat.x
  vec3(
    @origin.x + @heading.x * flat.y - @heading.y * rise,
    @origin.y + @heading.y * flat.y + @heading.x * rise,
    @origin.z + @slope.x * flat.x,
  )
}

// The way that the printed face looks.
pub fn Pose.normal(self) -> Place {
  vec3(-@heading.y * @slope.x, @heading.x * @slope.x, -@slope.y)
}

// Any two points of a facet are as far apart in the model as on the sheet. The squares of the two
// distances differ by no more than a thousandth of a square millimeter.
pub proof fn keeps_distances(pose: Pose, a: Flat, b: Flat) {
  require a.x.abs() <= reach_mm, a.y.abs() <= reach_mm, b.x.abs() <= reach_mm, b.y.abs() <= reach_mm
  claim ((pose.place(a) - pose.place(b)).length_squared() - (a - b).length_squared()).abs() <= 1e-3
}
