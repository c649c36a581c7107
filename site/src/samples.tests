// Profiles for the other tests to use.
import ./profile { Point, Profile }

pub fn points_of(pairs: [(Int, Int)]) -> List<Point> { pairs.map(((x, y)) => Point { x, y }) }

pub fn profile_of(pairs: [(Int, Int)]) -> Profile {
  Profile.through(points_of(pairs)) else panic("the sample can't be folded")
}

// Random points seldom make a profile, so a test asks for a Sketch, which keeps those that do.
type Across = Int where 0 <= it <= 240
type Up = Int where 0 <= it <= 180
pub data Sketch { pairs: List<(Across, Up)> }

pub fn Sketch.profile(self) -> Profile {
  var profile = profile_of([(20, 20), (60, 90)])
  for (x, y) in @pairs {
    if profile.with_inserted(profile.points.size, Point { x, y }) is some(longer) {
      profile = longer
    }
  }

  profile
}
