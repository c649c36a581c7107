import test_tabs { BoundingBox, BrowserTab, css, open_tab }
import vectors { vec2 }
import ./acting { enter, print_several }
import ./polygon { Corner }
import ./reading { expect_printed }

with test_tabs

fn view_box(tab: BrowserTab, page: Int) -> Text? {
  tab.attribute(css("figure:nth-of-type({page}) .area"), "viewBox")
}

fn to_mm(pixels: F64) -> F64 { pixels * 25.4 / 96.0 }

fn printed_mm(tab: BrowserTab) -> F64 {
  to_mm(tab.bounding_box(css("figure:first-of-type .area")).width)
}

test "paper gets only the pattern, shrunk to one page by as much as it says" {
  tab = open_tab("/")
  expect tab.is_visible("Pleats from a Profile") and not tab.is_visible(css("figure"))
  tab.set_printing(true)
  expect not tab.is_visible("Pleats from a Profile")
  expect tab.texts(css("figcaption")) == [
    "183 × 208 mm, at 62%. Gather to 136 mm across. Solid red: ridge. Dashed blue: valley. Black: cut.",
  ]
  expect view_box(tab, 1) == "0 0 185 253" and printed_mm(tab).is_near(185.0, 0.05)
  expect_printed(tab, corner => corner * 0.62)
}

test "at full size, the pattern is spread over pages that join" {
  tab = open_tab("/")
  tab.click("Print…")
  expect tab.is_checked("On one page, at 62%")
  tab.click("At your size, 100%, on 4 pages")
  tab.click("Print")
  expect tab.count(css("dialog")) == 0
  tab.set_printing(true)
  expect [1, 2, 3, 4].map(page => view_box(tab, page) else "")
    == ["0 0 185 253", "175 0 185 253", "0 243 185 253", "175 243 185 253"]
  expect tab.texts(css("figcaption"))[1]
    .starts_with("295 × 335 mm, at 100%. Gather to 220 mm across. Row 1, column 2.")
  expect printed_mm(tab).is_near(185.0, 0.05)
}

test "each kind of line is printed as the caption says" {
  tab = open_tab("/?design=1_16_60_rectangle_gold_lying_unlit_0-0_0-50_30-50")
  tab.set_printing(true)
  expect tab.has_text(css("figcaption"), "Solid red: ridge. Dashed blue: valley. Black: cut.")
  for (marks, data) in [
    ("[stroke='#c23b22']:not([stroke-dasharray])", "M34,0 34,42M0,58 34,42M34,42 68,58"),
    ("[stroke='#1f63ad'][stroke-dasharray='1.6 1.1']", "M34,42 34,80"),
    ("[stroke='black']:not([stroke-dasharray])", "M0,0 68,0 68,80 0,80Z"),
  ] {
    expect tab.attribute(css("#printed {marks}"), "d") == data
  }
}

test "every page shows the pattern at her size, moved along to its own part" {
  // The sheet is 208 by 420 mm. It takes a row of 3 pages turned, or 3 rows of 2 at 150%.
  (size, columns, pages, expected) =
    each(("100", 3, 3, vec2(420.0, 208.0)), ("150", 2, 6, vec2(312.0, 630.0)))

  tab = open_tab("/?design=1_40_192_rectangle_gold_lying_unlit_0-0_0-180_240-180")
  enter(tab, "Size", size)
  print_several(tab)
  (frames, patterns) =
    (tab.bounding_boxes(css("figure .area")), tab.bounding_boxes(css("figure use")))
  expect frames.size == pages and patterns.size == pages
  for i in 0..pages {
    BoundingBox { x, y, width, height } = patterns[i]
    (left, top) = (F64(1 - i % columns * 175), F64(1 - i / columns * 243))
    expect to_mm(width).is_near(expected.x, 0.05) and to_mm(height).is_near(expected.y, 0.05)
    expect to_mm(x - frames[i].x).is_near(left, 0.05) and to_mm(y - frames[i].y).is_near(top, 0.05)
  }
}

test "a turned pattern has its top edge on the right, and the same lines at any size" {
  tab = open_tab("/?design=5_12_160_rectangle_gold_lying_unlit_0-0_0-50_134-50")
  expect_printed(tab, corner => vec2(184.0 - corner.y, corner.x) * 0.99)
  expect tab.attribute(css("#printed"), "stroke-width") == "0.3"
  expect tab.attribute(css("#printed [stroke-dasharray]"), "stroke-dasharray") == "1.6 1.1"
}

test "the second page's area starts 175 mm to the right of the first's" {
  tab = open_tab("/?design=5_12_160_rectangle_gold_lying_unlit_0-0_184-0")
  print_several(tab)
  expect_printed(tab, corner => corner)
  expect [1, 2].map(page => view_box(tab, page) else "") == ["0 0 185 253", "175 0 185 253"]
}

// Each page's row and column, as in "2,3".
fn pages_on(tab: BrowserTab) -> Text {
  var places = List<Text>()
  for caption in tab.texts(css("figcaption")) {
    rest = caption.cut_text("Row ").1 else panic("the caption has no row")
    places.push(rest.cut('.').0.replace(", column ", ","))
  }

  places.join(" ")
}

test "the Leaf at 300% leaves out the pages beside its tip" {
  tab = open_tab("/")
  tab.click("Leaf")
  enter(tab, "Size", "300")
  print_several(tab, choice: "At your size, 300%, on 10 pages")
  expect pages_on(tab) == "1,1 1,2 1,3 2,1 2,2 2,3 3,1 3,2 3,3 4,2"
  expect view_box(tab, 10) == "175 729 185 253"
}

test "the Vault at 200% is printed in 3 rows of 4" {
  tab = open_tab("/")
  enter(tab, "Size", "200")
  print_several(tab)
  expect_printed(tab, corner => corner * 2.0)
  expect pages_on(tab) == "1,1 1,2 1,3 1,4 2,1 2,2 2,3 2,4 3,1 3,2 3,3 3,4"
  for caption in tab.texts(css("figcaption")) {
    expect caption.starts_with("590 × 669 mm, at 200%.")
  }
}

test "one page has a bar of 50 mm, and nothing to trim or match" {
  tab = open_tab("/")
  tab.set_printing(true)
  expect to_mm(tab.bounding_box(css(".bar rect")).width).is_near(50.0, 0.05)
  expect tab.texts(css(".scale-check")) == ["This bar should be 50 mm long."]
  expect tab.count(css(".tile, .target")) == 0
}

// Where each of a page's targets is, in millimeters from the corner of the pattern that it shows.
fn targets_of(tab: BrowserTab, page: Int) -> List<Corner> {
  figure = "figure:nth-of-type({page})"
  (area, pattern) = (tab.bounding_box(css("{figure} .area")), tab.bounding_box(css("{figure} use")))
  tab.bounding_boxes(css("{figure} .target circle")).map(box => {
    expect area.x < box.x and box.x + box.width < area.x + area.width
    expect area.y < box.y and box.y + box.height < area.y + area.height
    vec2(to_mm(box.x - pattern.x), to_mm(box.y - pattern.y))
  })
}

test "each two neighbors have two targets that land on each other, and there are no others" {
  tab = open_tab("/")
  tab.click("Leaf")
  enter(tab, "Size", "300")
  print_several(tab)
  expect tab.count(css(".bar")) == 10 and tab.count(css(".tile")) == 10

  places = List.filled_by(9, i => (i / 3, i % 3)) + [(3, 1)]
  targets = List.filled_by(10, i => targets_of(tab, i + 1))
  for i, (row, column) in places {
    var matched = 0
    for j, other in places {
      if i == j { continue }
      shared = targets[i].count(a => targets[j].any(b => (a - b).length() < 0.05))
      expect shared == if (row - other.0).abs() + (column - other.1).abs() == 1 { 2 } else { 0 }
      matched += shared
    }

    expect matched == targets[i].size
  }
}
