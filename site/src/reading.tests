// Reads drawings back from the page, for the page tests.
import test_tabs { BrowserTab, css }
import vectors { vec2 }
import ./polygon { Corner }

// The points of each piece of some path data.
pub fn pieces_of(data: Str) -> List<List<Corner>> {
  data.split('M').list()[1..].map(piece => piece.replace("Z", "").split(' ').list().map(corner_of))
}

fn corner_of(text: Str) -> Corner {
  (x, y) = text.cut(',')
  vec2(x.to_float() else panic("no x"), (y else "").to_float() else panic("no y"))
}

pub fn path_at(tab: BrowserTab, selector: Str) -> List<List<Corner>> {
  pieces_of(tab.attribute(css(selector), "d") else panic("there's no such path"))
}

// The outlines of the form's facets, in the order that they're painted.
pub fn facets_on(tab: BrowserTab) -> List<List<Corner>> {
  List.filled_by(
    tab.count(css(".facets path")),
    i => path_at(tab, ".facets path:nth-of-type({i + 1})")[0],
  )
}

// The width and height of the box around some shapes.
pub fn extent(shapes: [List<Corner>]) -> Corner {
  corners = shapes.flat_map(shape => shape)
  var low = corners[0], high = corners[0]
  for corner in corners { (low, high) = (low.min(corner), high.max(corner)) }
  high - low
}
