import test_tabs { BrowserTab, css, open_tab }

with test_tabs

fn view_box(tab: BrowserTab, page: Int) -> Text? {
  tab.attribute(css("figure:nth-of-type({page}) svg"), "viewBox")
}

fn printed_mm(tab: BrowserTab) -> F64 {
  tab.bounding_box(css("figure:first-of-type svg")).width * 25.4 / 96.0
}

test "paper gets only the pattern, shrunk to one page by as much as it says" {
  tab = open_tab("/")
  (ridges, valleys) =
    (tab.attribute(css("#pattern .ridge"), "d"), tab.attribute(css("#pattern .valley"), "d"))
  expect tab.is_visible("Pleats from a Profile") and not tab.is_visible(css("figure"))
  tab.set_printing(true)
  expect not tab.is_visible("Pleats from a Profile")
  expect tab.texts(css("figcaption")) == [
    "295 × 335 mm, at 62%. Gather to 136 mm across. Solid red: ridge. Dashed blue: valley. Black: cut.",
  ]
  expect view_box(tab, 1) == "0 0 297 337" and printed_mm(tab).is_near(297.0 * 0.62, 0.05)
  expect tab.attribute(css("#printed path:nth-child(2)"), "d") == ridges
  expect tab.attribute(css("#printed [stroke-dasharray]"), "d") == valleys
}

test "at full size, the pattern is spread over pages that join" {
  tab = open_tab("/")
  tab.click("Print…")
  expect tab.is_checked("On one page, at 62% of full size")
  tab.click("At full size, on 4 pages to trim and join")
  tab.click("Print")
  expect tab.count(css("dialog")) == 0
  tab.set_printing(true)
  expect [1, 2, 3, 4].map(page => view_box(tab, page) else "")
    == ["0 0 185 235", "185 0 112 235", "0 235 185 102", "185 235 112 102"]
  expect tab.texts(css("figcaption"))[1]
    .starts_with("295 × 335 mm, at 100%. Gather to 220 mm across. Row 1, column 2.")
  expect printed_mm(tab).is_near(185.0, 0.05)
}

test "a small sheet needs no choice of size" {
  tab = open_tab("/?design=2_5_80_rectangle_gold_lying_unlit_0-0_50-50_100-0")
  tab.click("Print…")
  expect tab.is_visible("The sheet fits one page at full size.")
  tab.press("escape")
  expect tab.count(css("dialog")) == 0
}
