// What the sliders do under a finger, and that no way of letting go leaves a change unsaved.
import test_tabs { BrowserTab, css, open_blank_tab }
import ./acting { track_at }
import ./reading { profile_on }

with test_tabs

fn open_on_phone() -> BrowserTab {
  tab = open_blank_tab()
  tab.add_touch_screen()
  tab.resize(390, 800)
  tab.visit("/")
  tab
}

// Slides from where the thumb is, and keeps the finger down.
fn slide(tab: BrowserTab, slider: Str, amount: Int) {
  from = track_at(tab, slider, tab.value(slider).to_int() else panic("it has no value"))
  to = track_at(tab, slider, amount)
  tab.finger_down(slider, from.0, from.1)
  tab.finger_move(slider, to.0, to.1)
}

test "a canceled touch puts a slider back, and the same slide can then be made and kept" {
  tab = open_on_phone()
  slide(tab, "Number", 14)
  expect tab.texts(css("#sheet-size")) == ["450 × 335 mm"]
  tab.cancel_touch()
  expect tab.value("Number") == "7" and tab.texts(css(".slider .number"))[0] == "7"
  expect tab.texts(css("#sheet-size")) == ["295 × 335 mm"] and tab.is_disabled("Undo")

  slide(tab, "Number", 14)
  tab.finger_up()
  expect tab.texts(css("#sheet-size")) == ["450 × 335 mm"]
  if each(true, false) {
    tab.click("Undo")
    expect tab.value("Number") == "7" and tab.is_disabled("Undo")
  } else {
    tab.reload()
    expect tab.value("Number") == "14"
  }
}

// The parts of the design that a gesture can change, as they're written when they're saved.
fn recipe_on(tab: BrowserTab) -> Text {
  amounts = ["Number", "Depth", "Spread"].map(slider => tab.value(slider)).join("_")
  points = profile_on(tab).map(((x, y)) => "{x}-{y}").join("_")
  "\"{amounts}_rectangle_coral_lying_unlit_{points}\""
}

// What the finger does after it has landed. The browser takes over an upward move to scroll, but
// on a slant the slider goes on moving as well.
type Move = across | across_and_back | up | slanting | across_and_undo | back_after_second_finger

fn make(tab: BrowserTab, move: Move, target: Str, x: F64, y: F64) {
  match move {
    :up => tab.finger_move(target, x, y - 96.0)
    :slanting => tab.finger_move(target, x + 96.0, y - 96.0)
    else => tab.finger_move(target, x + 96.0, y)
  }

  if move == :across_and_undo { tab.press("ctrl+z") }
  if move == :back_after_second_finger {
    other = if target == "Spread" { "Depth" } else { "Spread" }
    tab.finger_down(other, 100.0, 8.0, finger: 2)
    tab.finger_up(finger: 2)
  }

  if move is :across_and_back | :back_after_second_finger { tab.finger_move(target, x, y) }
}

test "however a touch ends, what's shown is saved, and any change can be undone" {
  set_time_limit(120s)

  tab = open_on_phone()

  // This keeps the board and the sliders in view together.
  tab.resize(390, 1400)
  tab.type("Number", "2")
  tab.reload()
  before = recipe_on(tab)

  // On the board, these take hold of a point and of a +.
  (target, (x, y)) = match each(0..5) {
    0 => ("Number", track_at(tab, "Number", 2))
    1 => ("Depth", track_at(tab, "Depth", 14))
    2 => ("Spread", track_at(tab, "Spread", 60))
    3 => (css("#board"), (20.0, 150.0))
    else => (css("#board"), (26.0, 123.0))
  }

  for move in Move.all {
    for is_canceled in [true, false] {
      tab.finger_down(target, x, y)
      make(tab, move, target, x, y)
      if is_canceled { tab.cancel_touch() } else { tab.finger_up() }

      expect tab.stored(:local, "design") == recipe_on(tab)
      if move != :back_after_second_finger {
        if is_canceled { expect recipe_on(tab) == before and tab.is_disabled("Undo") }
        if move == :across and not is_canceled { expect recipe_on(tab) != before }
      }

      while tab.is_enabled("Undo") { tab.click("Undo") }
      expect recipe_on(tab) == before
    }
  }
}
