// What the pointer and the keys do to the profile.
import vectors { Vec2, vec2 }
import widgets/toasts
import ./design { Design }
import ./editing
import ./profile { Point, Profile, board_height, board_width }
import ./studio

// The picture has this much room around the board, so that a handle at its edge shows whole.
pub const margin_mm = 10
pub const picture_width = board_width + 2 * margin_mm
pub const picture_height = board_height + 2 * margin_mm

const reach_pixels = 22.0
const slop_pixels = 3.0

// A handle moves a point, or pulls a new bend out of a span.
pub type Handle = point(Int) | middle(Int)

// `offset` is from the pointer to the point, so that it doesn't jump as it's taken.
data Grip {
  pointer: Int,
  index: Int,
  pressed_at: Vec2<F64>,
  offset: Vec2<F64>,
  has_moved: Bool = false,
}

var grip: Grip? = none

pub live is_dragging = @grip is not none

// The spans that have room for another bend.
pub live open_spans = List
  .filled_by(studio.current.profile.points.size - 1, i => i)
  .filter(span => editing.with_bend_in(studio.current.profile, span) is not none)

// Where a handle is on the board.
pub fn place_of(profile: Profile, handle: Handle) -> Vec2<F64> {
  match handle {
    :point(i) => profile.points[i].vector()
    :middle(i) => place_of(profile, :point(i)).mix(place_of(profile, :point(i + 1)), 0.5)
  }
}

pub fn press(event: PointerEvent) {
  if event.button != 0 or @is_dragging { return }
  handle = handle_under(event) else return pick_nothing()
  offset = place_of(studio.current.profile, handle) - on_board(event)
  index = match handle {
    :point(i) => i
    :middle(span) => preview_bend(span)
  }

  @grip = Grip { pointer: event.id, index, pressed_at: vec2(event.x, event.y), offset }
  pick(index)
}

pub fn move(event: PointerEvent) {
  held = @grip else return
  is_still =
    not held.has_moved and (vec2(event.x, event.y) - held.pressed_at).length() < slop_pixels
  if event.id != held.pointer or is_still { return }

  to = (on_board(event) + held.offset).map(mm => mm.round())
  target = Point { x: to.x.to_int_clamped(), y: to.y.to_int_clamped() }
  studio.preview(with_profile(editing.dragged(studio.current.profile, held.index, target)))
  @grip = Grip { ..held, has_moved: true }
}

pub fn lift(event: PointerEvent) {
  if @grip?.pointer != event.id { return }
  @grip = none
  studio.commit()
}

// Puts back whatever the drag has changed.
pub fn abandon() {
  if not @is_dragging { return }
  @grip = none
  studio.cancel()
}

pub fn press_key(index: Int, event: KeyEvent) {
  if @is_dragging or event.ctrl or event.meta or event.alt { return }
  mm = if event.shift { 10 } else { 1 }
  match event.key {
    "ArrowLeft" => nudge(index, Point { x: -mm, y: 0 })
    "ArrowRight" => nudge(index, Point { x: mm, y: 0 })
    "ArrowUp" => nudge(index, Point { x: 0, y: mm })
    "ArrowDown" => nudge(index, Point { x: 0, y: -mm })
    "Delete" | "Backspace" => remove(index)
    else => return
  }

  event.prevent_default()
}

pub fn add_bend(span: Int) {
  if @is_dragging { return }
  pick(preview_bend(span))
  studio.commit()
}

pub fn remove(index: Int) {
  if @is_dragging { return }
  shorter = studio.current.profile.without(index) else return toasts.show(why_it_stays())

  studio.change(with_profile(shorter))
  pick(min(index, shorter.points.size - 1))
}

fn why_it_stays() -> Str {
  if studio.current.profile.points.size == 2 { return "A line needs both of its ends." }
  "Without that point, its neighbors would be in line or too close. Move one of them first."
}

fn nudge(index: Int, step: Point) {
  studio.change(with_profile(editing.nudged(studio.current.profile, index, step)))
  studio.select(index)
}

// Returns the new point's index.
fn preview_bend(span: Int) -> Int {
  longer =
    editing.with_bend_in(studio.current.profile, span) else panic("only open spans have handles")
  studio.preview(with_profile(longer))
  span + 1
}

fn pick(index: Int) {
  studio.select(index)
  Window.focus("point-{index}")
}

// A point that kept the focus could still be deleted by a key.
fn pick_nothing() {
  studio.select(none)
  Window.focus("board")
}

fn with_profile(profile: Profile) -> Design { Design { ..studio.current, profile } }

// The nearest handle wins, so that a finger needn't land on it exactly.
fn handle_under(event: PointerEvent) -> Handle? {
  profile = studio.current.profile
  handles = List.filled_by(profile.points.size, i => Handle.point(i))
    + @open_spans.map(span => Handle.middle(span))

  pointer = on_board(event)
  nearest = try handles.min_by(handle => (place_of(profile, handle) - pointer).length())
  if (place_of(profile, nearest) - pointer).length() > reach_pixels * mm_per_pixel(event) {
    return none
  }

  nearest
}

fn on_board(event: PointerEvent) -> Vec2<F64> {
  from_corner = vec2(event.x, event.y) * mm_per_pixel(event) - F64(margin_mm)
  vec2(from_corner.x, F64(board_height) - from_corner.y)
}

fn mm_per_pixel(event: PointerEvent) -> F64 { F64(picture_width) / event.width }
