// The steps of `Direction.bent`. The prover won't multiply an error by something unless it's asked.
part of pose

// Turning the other way undoes a turn.
proof fn turns_back(before: Direction, turn: Direction, after: Direction) {
  require is_turned(before, turn, after)
  claim (before.x - (after.x * turn.x + after.y * turn.y)).abs() <= 5e-11
  claim (before.y - (after.y * turn.x - after.x * turn.y)).abs() <= 5e-11

  off_x = after.x - (before.x * turn.x - before.y * turn.y)
  off_y = after.y - (before.y * turn.x + before.x * turn.y)
  stretch = turn.x * turn.x + turn.y * turn.y - 1.0
  prove (off_x * turn.x).abs() <= 2.1e-11 and (off_x * turn.y).abs() <= 2.1e-11
  prove (off_y * turn.x).abs() <= 2.1e-11 and (off_y * turn.y).abs() <= 2.1e-11
  prove (stretch * before.x).abs() <= 1e-13 and (stretch * before.y).abs() <= 1e-13
}

// What holds for a direction of length 1 holds for the step that it was scaled from.
proof fn scales(
  before: Direction,
  after: Direction,
  half: Direction,
  length: F64,
  run: F64,
  rise: F64,
) {
  require 0.0 <= length <= 63.0, run.abs() <= 62.0, rise.abs() <= 1.0
  require (half.x * length - run).abs() <= 1e-12, (half.y * length - rise).abs() <= 1e-12
  require ((before.x * half.x - before.y * half.y) - (after.x * half.x + after.y * half.y)).abs()
    <= 1e-10
  require ((before.y * half.x + before.x * half.y) - (after.y * half.x - after.x * half.y)).abs()
    <= 1e-10
  claim mirrors(before, after, run, rise)

  (off_run, off_rise) = (half.x * length - run, half.y * length - rise)
  prove (off_run * (before.x - after.x)).abs() <= 1e-11
    and (off_run * (before.y - after.y)).abs() <= 1e-11
  prove (off_rise * (before.x + after.x)).abs() <= 1e-11
    and (off_rise * (before.y + after.y)).abs() <= 1e-11
  prove (
    ((before.x * half.x - before.y * half.y) - (after.x * half.x + after.y * half.y)) * length
  ).abs() <= 7e-9
  prove (
    ((before.y * half.x + before.x * half.y) - (after.y * half.x - after.x * half.y)) * length
  ).abs() <= 7e-9
}
