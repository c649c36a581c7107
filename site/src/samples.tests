// Profiles for the other tests to use.
import ./profile { Point, Profile }

pub fn points_of(pairs: [(Int, Int)]) -> List<Point> { pairs.map(((x, y)) => Point { x, y }) }

pub fn profile_of(pairs: [(Int, Int)]) -> Profile {
  Profile.through(points_of(pairs)) else panic("the sample can't be folded")
}
