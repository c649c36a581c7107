// Types, clicks and drags on the page, for the page tests.
import test_tabs { BrowserTab, css }

pub fn point_on_board(tab: BrowserTab, x: Int, y: Int) {
  tab.point_at(css("#board"), F64(x), F64(180 - y))
}

// Presses at one place on the board and moves to another, but doesn't let go.
pub fn pull(tab: BrowserTab, from: (Int, Int), to: (Int, Int)) {
  point_on_board(tab, from.0, from.1)
  tab.pointer_down()
  point_on_board(tab, to.0, to.1)
}

pub fn pick_earlier(tab: BrowserTab, index: Int) {
  tab.click(css("#earlier li:nth-child({index + 1}) button"))
}

// Types over what's in a field, and presses Enter.
pub fn enter(tab: BrowserTab, field: Str, text: Str) {
  tab.type(field, text)
  tab.press("enter")
}

// The place on a slider's track that stands for an amount. Its thumb is 16 pixels wide.
pub fn track_at(tab: BrowserTab, slider: Str, amount: Int) -> (F64, F64) {
  ends = ["min", "max"].map(
    name => (tab.attribute(slider, name) else "").to_float() else panic("it has no {name}")
  )
  box = tab.bounding_box(slider)
  (8.0 + (box.width - 16.0) * (F64(amount) - ends[0]) / (ends[1] - ends[0]), box.height / 2.0)
}

// Presses Copy link, and returns what that copied.
pub fn copy_link(tab: BrowserTab) -> Text {
  tab.set_clipboard("")
  tab.click("Copy link")
  link = tab.copied() else ""
  expect link.contains("?design=")
  link
}

// What follows "?design=" in a link.
pub fn design_in(link: Str) -> Text { link.cut_text("?design=").1 else panic("it has no design") }

const several_pages = css("#choices input[value=several]")

// Chooses her size on several pages, in the print dialog.
pub fn choose_several(tab: BrowserTab) { tab.click(several_pages) }

// Goes through the print dialog to her size on several pages, and leaves the tab showing what the
// printer gets. Pass that choice's label to check it on the way.
pub fn print_several(tab: BrowserTab, choice: Str = several_pages) {
  tab.click("Print…")
  tab.click(choice)
  tab.click("Print")
  tab.set_printing(true)
}
