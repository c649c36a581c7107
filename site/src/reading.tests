// Reads drawings back from the page, for the page tests.
import test_tabs { BrowserTab, css }
import vectors { vec2 }
import ./polygon { Corner }

// The points of each piece of some path data.
pub fn pieces_of(data: Str) -> List<List<Corner>> {
  data.split('M').list()[1..].map(piece => piece.replace("Z", "").split(' ').list().map(corner_of))
}

fn corner_of(text: Str) -> Corner {
  (x, y) = text.cut(',')
  vec2(x.to_float() else panic("no x"), (y else "").to_float() else panic("no y"))
}

pub fn path_at(tab: BrowserTab, selector: Str) -> List<List<Corner>> {
  pieces_of(tab.attribute(css(selector), "d") else panic("there's no such path"))
}

// The outlines of the form's facets, in the order that they're painted.
pub fn facets_on(tab: BrowserTab) -> List<List<Corner>> {
  List.filled_by(
    tab.count(css(".facets path")),
    i => path_at(tab, ".facets path:nth-of-type({i + 1})")[0],
  )
}

// The profile's points on the board, in millimeters with y going up.
pub fn profile_on(tab: BrowserTab) -> List<(Int, Int)> {
  path_at(tab, "#board .line")[0].map(at => (at.x.to_int_clamped(), 180 - at.y.to_int_clamped()))
}

pub const vault: List<(Int, Int)> = [
  (20, 30), (32, 84), (68, 128), (120, 146), (172, 128), (208, 84), (220, 30),
]

pub fn point_on_board(tab: BrowserTab, x: Int, y: Int) {
  tab.point_at(css("#board"), F64(x), F64(180 - y))
}

// Presses at one place on the board and moves to another, but doesn't let go.
pub fn pull(tab: BrowserTab, from: (Int, Int), to: (Int, Int)) {
  point_on_board(tab, from.0, from.1)
  tab.pointer_down()
  point_on_board(tab, to.0, to.1)
}

// What each entry of "Earlier designs" says, from the head of the list down.
pub fn earlier_on(tab: BrowserTab) -> List<Text> { tab.texts(css("#earlier li")) }

pub fn pick_earlier(tab: BrowserTab, index: Int) {
  tab.click(css("#earlier li:nth-child({index + 1}) button"))
}

// Types over what's in a field, and presses Enter.
pub fn enter(tab: BrowserTab, field: Str, text: Str) {
  tab.type(field, text)
  tab.press("enter")
}

// The place on a slider's track that stands for an amount. Its thumb is 16 pixels wide.
pub fn track_at(tab: BrowserTab, slider: Str, amount: Int) -> (F64, F64) {
  ends = ["min", "max"].map(
    name => (tab.attribute(slider, name) else "").to_float() else panic("it has no {name}")
  )
  box = tab.bounding_box(slider)
  (8.0 + (box.width - 16.0) * (F64(amount) - ends[0]) / (ends[1] - ends[0]), box.height / 2.0)
}

// Chooses her size on several pages, in the print dialog.
pub fn choose_several(tab: BrowserTab) { tab.click(css("#choices input[value=several]")) }

// The printout has the screen's lines, in this order, each moved as `place` says.
pub fn expect_printed(tab: BrowserTab, place: fn(Corner) -> Corner) {
  tab.set_printing(false)
  shown = ["paper", "ridge", "valley"].map(class => path_at(tab, "#pattern .{class}"))
  tab.set_printing(true)
  for i, pieces in shown {
    printed = path_at(tab, "#printed path:nth-child({i + 1})")
    expect printed.map(piece => piece.size) == pieces.map(piece => piece.size)
    for j, piece in pieces {
      // Both are written to a hundredth of a millimeter, and the tests go up to 200%.
      for k, corner in piece { expect (printed[j][k] - place(corner)).length() < 0.025 }
    }
  }
}
