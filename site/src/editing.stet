// Turns a gesture into a profile that can be folded, and is as close as it can be to what was
// meant.
import ./profile { Point, Profile, board_height, board_width }
import ./spans { fit_depth, max_depth_tenths, spans_of }

// This is wider than the band of places where a bend would be too straight.
const search_mm = 16

const nearest_first: List<Point> = offsets_by_distance()

fn offsets_by_distance() -> List<Point> {
  var offsets = List<Point>()
  for x in -search_mm..=search_mm {
    for y in -search_mm..=search_mm { offsets.push(Point { x, y }) }
  }

  offsets.sorted_by(offset => offset.distance_squared(Point { x: 0, y: 0 }))
}

// Moves a point to the nearest place to `target` that it may go.
pub fn dragged(profile: Profile, index: Int, target: Point) -> Profile {
  require 0 <= index < profile.points.size
  claim only_moves(profile, result, index)

  (x, y) = (target.x.clamp(0, board_width), target.y.clamp(0, board_height))
  for offset in nearest_first {
    if profile.with_moved(index, Point { x: x + offset.x, y: y + offset.y }) is some(moved) {
      return moved
    }
  }

  profile
}

// Moves a point by one step, or by more if that's what it takes to get past where it may not go.
pub fn nudged(profile: Profile, index: Int, step: Point) -> Profile {
  require 0 <= index < profile.points.size
  claim only_moves(profile, result, index)

  from = profile.points[index]
  for count in 1..=2 * search_mm {
    x = (from.x + step.x * count).clamp(0, board_width)
    y = (from.y + step.y * count).clamp(0, board_height)
    if profile.with_moved(index, Point { x, y }) is some(moved) { return moved }
  }

  profile
}

spec fn only_moves(before: Profile, after: Profile, index: Int) -> Bool {
  after.points.size == before.points.size
    and every i, point in before.points { i == index or after.points[i] == point }
}

// Pushes a new bend out from the middle of a span. A gentle one would flatten the pleats, so it
// goes where it leaves them the most room.
pub fn with_bend_in(profile: Profile, span: Int) -> Profile? {
  (from, to) = (profile.points[span], profile.points[span + 1])
  choices = [2, -2, 3, -3, 4, -4].filter_map(tenths => {
    x = (from.x + to.x) / 2 - (to.y - from.y) * tenths / 10
    y = (from.y + to.y) / 2 + (to.x - from.x) * tenths / 10
    profile.with_inserted(span + 1, Point { x, y })
  })

  choices.min_by(choice => -fit_depth(spans_of(choice), max_depth_tenths))
}
