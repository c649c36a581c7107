// Profiles for the other tests to use.
import ./profile { Point, Profile }

pub fn points_of(pairs: [(Int, Int)]) -> List<Point> { pairs.map(((x, y)) => Point { x, y }) }

pub fn profile_of(pairs: [(Int, Int)]) -> Profile {
  Profile.through(points_of(pairs)) else panic("the sample can't be folded")
}

// The Vault's profile, which is the first that the page shows.
pub const vault: List<(Int, Int)> = [
  (20, 30), (32, 84), (68, 128), (120, 146), (172, 128), (208, 84), (220, 30),
]

// Random points seldom make a profile, so a test asks for a Sketch, which keeps those that do.
type Across = Int where 0 <= it <= 240
type Up = Int where 0 <= it <= 180
pub data Sketch { start: (Across, Up), pairs: List<(Across, Up)> }

pub fn Sketch.profile(self) -> Profile {
  start = Point { x: @start.0, y: @start.1 }
  var profile =
    Profile.through([start, Point { x: 60, y: 90 }]) else profile_of([(20, 20), (60, 90)])
  for (x, y) in @pairs {
    if profile.with_inserted(profile.points.size, Point { x, y }) is some(longer) {
      profile = longer
    }
  }

  profile
}

// Profiles at the limits, which generated ones seldom reach.
pub fn extreme_profiles() -> List<Profile> {
  [
    // The shortest and the longest span, drawn from right to left.
    profile_of([(10, 0), (0, 0)]),
    profile_of([(240, 180), (0, 0)]),
    // The gentlest bends, turning the same way and opposite ways.
    profile_of([(0, 0), (30, 1), (40, 1), (70, 0)]),
    profile_of([(0, 0), (30, 1), (40, 1), (70, 2)]),
    // The most points, with the sharpest bends between the longest spans.
    profile_of(List.filled_by(20, i => (i % 2 * 240, i * 4))),
    // Round and round the board, always to the left.
    profile_of(List.filled_by(20, i => [(0, 0), (240, 0), (240, 180), (0, 180)][i % 4])),
  ]
}
