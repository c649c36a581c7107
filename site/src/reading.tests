// Reads back what the page shows and prints, for the page tests.
import test_tabs { BrowserTab, css }
import vectors { vec2 }
import ./polygon { Corner }

// The points of each piece of some path data.
pub fn pieces_of(data: Str) -> List<List<Corner>> {
  data.split('M').list()[1..].map(piece => piece.replace("Z", "").split(' ').list().map(corner_of))
}

fn corner_of(text: Str) -> Corner {
  (x, y) = text.cut(',')
  vec2(x.to_float() else panic("no x"), (y else "").to_float() else panic("no y"))
}

pub fn data_at(tab: BrowserTab, selector: Str) -> Text {
  tab.attribute(css(selector), "d") else panic("{selector} isn't drawn")
}

pub fn path_at(tab: BrowserTab, selector: Str) -> List<List<Corner>> {
  pieces_of(data_at(tab, selector))
}

// The outlines of the form's facets, in the order that they're painted.
pub fn facets_on(tab: BrowserTab) -> List<List<Corner>> {
  List.filled_by(
    tab.count(css(".facets path")),
    i => path_at(tab, ".facets path:nth-of-type({i + 1})")[0],
  )
}

// The profile's points on the board, in millimeters with y going up.
pub fn profile_on(tab: BrowserTab) -> List<(Int, Int)> {
  path_at(tab, "#board .line")[0].map(at => (at.x.to_int_clamped(), 180 - at.y.to_int_clamped()))
}

// What each entry of "Earlier designs" says, from the head of the list down.
pub fn earlier_on(tab: BrowserTab) -> List<Text> { tab.texts(css("#earlier li")) }

// These two give the path data of the cut edge, the ridges and the valleys.
pub fn lines_on_screen(tab: BrowserTab) -> List<Text> {
  ["paper", "ridge", "valley"].map(class => data_at(tab, "#pattern .{class}"))
}

pub fn lines_in_print(tab: BrowserTab) -> List<Text> {
  [1, 2, 3].map(place => data_at(tab, "#printed path:nth-child({place})"))
}

// The printout has the screen's lines, each moved as `place` says.
pub fn expect_printed(tab: BrowserTab, place: fn(Corner) -> Corner) {
  tab.set_printing(false)
  on_screen = lines_on_screen(tab)
  tab.set_printing(true)
  for i, data in lines_in_print(tab) {
    (pieces, printed) = (pieces_of(on_screen[i]), pieces_of(data))
    expect printed.map(piece => piece.size) == pieces.map(piece => piece.size)
    for j, piece in pieces {
      // Both are written to a hundredth of a millimeter, and the tests go up to 200%.
      for k, corner in piece { expect (printed[j][k] - place(corner)).length() < 0.025 }
    }
  }
}
