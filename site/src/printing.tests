import test_tabs { BoundingBox, BrowserTab, css, open_tab }

with test_tabs

fn view_box(tab: BrowserTab, page: Int) -> Text? {
  tab.attribute(css("figure:nth-of-type({page}) svg"), "viewBox")
}

fn to_mm(pixels: F64) -> F64 { pixels * 25.4 / 96.0 }

fn printed_mm(tab: BrowserTab) -> F64 {
  to_mm(tab.bounding_box(css("figure:first-of-type svg")).width)
}

test "paper gets only the pattern, shrunk to one page by as much as it says" {
  tab = open_tab("/")
  (ridges, valleys) =
    (tab.attribute(css("#pattern .ridge"), "d"), tab.attribute(css("#pattern .valley"), "d"))
  expect tab.is_visible("Pleats from a Profile") and not tab.is_visible(css("figure"))
  tab.set_printing(true)
  expect not tab.is_visible("Pleats from a Profile")
  expect tab.texts(css("figcaption")) == [
    "295 × 335 mm, at 62%. Gather to 136 mm across. Solid red: ridge. Dashed blue: valley. Black: cut.",
  ]
  expect view_box(tab, 1) == "0 0 297 337" and printed_mm(tab).is_near(297.0 * 0.62, 0.05)
  expect tab.attribute(css("#printed path:nth-child(2)"), "d") == ridges
  expect tab.attribute(css("#printed [stroke-dasharray]"), "d") == valleys
}

test "at full size, the pattern is spread over pages that join" {
  tab = open_tab("/")
  tab.click("Print…")
  expect tab.is_checked("On one page, at 62% of full size")
  tab.click("At full size, on 4 pages to trim and join")
  tab.click("Print")
  expect tab.count(css("dialog")) == 0
  tab.set_printing(true)
  expect [1, 2, 3, 4].map(page => view_box(tab, page) else "")
    == ["0 0 185 235", "185 0 112 235", "0 235 185 102", "185 235 112 102"]
  expect tab.texts(css("figcaption"))[1]
    .starts_with("295 × 335 mm, at 100%. Gather to 220 mm across. Row 1, column 2.")
  expect printed_mm(tab).is_near(185.0, 0.05)
}

test "each kind of line is printed as the caption says" {
  tab = open_tab("/?design=1_16_60_rectangle_gold_lying_unlit_0-0_0-50_30-50")
  tab.set_printing(true)
  expect tab.has_text(css("figcaption"), "Solid red: ridge. Dashed blue: valley. Black: cut.")
  for (marks, data) in [
    ("[stroke='#c23b22']:not([stroke-dasharray])", "M34,0 34,42M0,58 34,42M34,42 68,58"),
    ("[stroke='#1f63ad'][stroke-dasharray='1.6 1.1']", "M34,42 34,80"),
    ("[stroke='black']:not([stroke-dasharray])", "M0,0 68,0 68,80 0,80Z"),
  ] {
    expect tab.attribute(css("#printed {marks}"), "d") == data
  }
}

test "every page shows the pattern at full size, moved along to its own part" {
  // The sheet is 208 by 420 mm.
  tab = open_tab("/?design=1_40_192_rectangle_gold_lying_unlit_0-0_0-180_240-180")
  tab.click("Print…")
  tab.click("At full size, on 4 pages to trim and join")
  tab.click("Print")
  tab.set_printing(true)
  (frames, patterns) =
    (tab.bounding_boxes(css("figure svg")), tab.bounding_boxes(css("figure use")))
  expect frames.size == 4 and patterns.size == 4
  for i, (left, top) in [(1.0, 1.0), (-184.0, 1.0), (1.0, -234.0), (-184.0, -234.0)] {
    BoundingBox { x, y, width, height } = patterns[i]
    expect to_mm(width).is_near(208.0, 0.05) and to_mm(height).is_near(420.0, 0.05)
    expect to_mm(x - frames[i].x).is_near(left, 0.05) and to_mm(y - frames[i].y).is_near(top, 0.05)
  }
}

test "a small sheet needs no choice of size" {
  tab = open_tab("/?design=2_5_80_rectangle_gold_lying_unlit_0-0_50-50_100-0")
  tab.click("Print…")
  expect tab.is_visible("The sheet fits one page at full size.")
  tab.press("escape")
  expect tab.count(css("dialog")) == 0
}

test "the steps say which way to fold each kind of line, and how far to gather the pleats" {
  tab = open_tab("/")
  tab.click("Print…")
  steps = tab.texts(css(".steps li"))
  expect steps[0].starts_with("Cut along the black edge")
  expect steps[2].contains("solid red line up into a ridge")
    and steps[2].contains("dashed blue line down into a valley")
  expect steps[3].ends_with("until they're 136 mm across.")
}
