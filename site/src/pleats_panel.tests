// What the sliders do under a finger.
import test_tabs { BrowserTab, css, open_blank_tab }
import ./reading { track_at }

with test_tabs

fn open_on_phone() -> BrowserTab {
  tab = open_blank_tab()
  tab.add_touch_screen()
  tab.resize(390, 800)
  tab.visit("/")
  tab
}

// Slides from where the thumb is, and keeps the finger down.
fn slide(tab: BrowserTab, slider: Str, amount: Int) {
  from = track_at(tab, slider, tab.value(slider).to_int() else panic("it has no value"))
  to = track_at(tab, slider, amount)
  tab.finger_down(slider, from.0, from.1)
  tab.finger_move(slider, to.0, to.1)
}

test "a canceled touch puts a slider back, and the same slide can then be made and kept" {
  tab = open_on_phone()
  slide(tab, "Number", 14)
  expect tab.texts(css("#sheet-size")) == ["450 × 335 mm"]
  tab.cancel_touch()
  expect tab.value("Number") == "7" and tab.texts(css(".slider .number"))[0] == "7"
  expect tab.texts(css("#sheet-size")) == ["295 × 335 mm"] and tab.is_disabled("Undo")

  slide(tab, "Number", 14)
  tab.finger_up()
  expect tab.texts(css("#sheet-size")) == ["450 × 335 mm"]
  if each(true, false) {
    tab.click("Undo")
    expect tab.value("Number") == "7" and tab.is_disabled("Undo")
  } else {
    tab.reload()
    expect tab.value("Number") == "14"
  }
}
