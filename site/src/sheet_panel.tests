import test_tabs { css, open_tab }
import vectors { vec2 }
import ./acting { enter }
import ./polygon
import ./reading { expect_printed, facets_on, lines_on_screen, path_at }

with test_tabs

test "the sheet of a roof is drawn as worked out by hand" {
  tab = open_tab("/")
  for bend in ["Bend 5", "Bend 4", "Bend 2", "Bend 1"] { tab.press_in(bend, "delete") }
  for _ in 0..16 { tab.press_in("Bend 1", "down") }
  tab.type("Number", "1")
  tab.type("Depth", "16")
  tab.type("Spread", "60")

  // The roof turns by a right angle, 141.42 mm along, so its zigzag reaches 8 mm each way.
  expect tab.attribute(css("#pattern .paper"), "d") == "M0,0 68,0 68,282.84 0,282.84Z"
  expect tab.attribute(css("#pattern .ridge"), "d")
    == "M34,0 34,133.42M0,149.42 34,133.42M34,133.42 68,149.42"
  expect tab.attribute(css("#pattern .valley"), "d") == "M34,133.42 34,282.84"
}

test "cutting to a leaf trims both the sheet and the form" {
  tab = open_tab("/")
  expect facets_on(tab).size == 84
  tab.click("Cut to a leaf")
  edge = path_at(tab, "#pattern .paper")[0]
  expect edge.has(vec2(147.32, 0.0)) and edge.has(vec2(147.32, 334.39))
  expect 0.6 < polygon.area(edge) / (294.64 * 334.39) < 0.75
  expect 50 < facets_on(tab).size < 84
  expect tab.texts(css("#sheet-size")) == ["295 × 335 mm"]
}

test "the sheet numbers its zigzags, and marks the selected one and the tight span" {
  tab = open_tab("/?design=1_24_80_rectangle_gold_lying_unlit_0-0_0-50_20-50_20-10")
  expect tab.texts(css(".bend-numbers text")) == ["1", "2"]
  expect tab.attribute(css(".bend-numbers text", text: "2"), "y") == "70"

  // The pleats are held to 18 mm, which leaves 2 mm between the tips.
  expect tab.attribute(css("#pattern .tight"), "d")
    == "M0,59 43.86,41 87.73,59 87.73,61 43.86,79 0,61Z"
  tab.focus("Bend 2")
  expect tab.attribute(css("#pattern .selected"), "d") == "M0,61 43.86,79 87.73,61"
  tab.focus("The end")
  expect tab.count(css("#pattern .selected")) == 0
}

test "the saved file has the sheet at its true size, with a path for each kind of line" {
  tab = open_tab("/?design=1_16_60_rectangle_gold_lying_unlit_0-0_0-50_30-50")
  tab.click("Save as SVG")
  [file] = tab.downloads() else panic("there should be one file")
  expect file.name == "pleats.svg"
  expect file.text() == """
    <svg xmlns="http://www.w3.org/2000/svg" width="68mm" height="80mm" viewBox="0 0 68 80" fill="none" stroke-width="0.3">
      <path id="cut" stroke="black" d="M0,0 68,0 68,80 0,80Z"/>
      <path id="ridges" stroke="#c23b22" d="M34,0 34,42M0,58 34,42M34,42 68,58"/>
      <path id="valleys" stroke="#1f63ad" stroke-dasharray="1.6 1.1" d="M34,42 34,80"/>
    </svg>
    """
}

test "a leaf is printed and saved just as it's shown" {
  tab = open_tab("/")
  tab.click("Cut to a leaf")
  tab.click("Save as SVG")
  saved = tab.downloads()[0].text().lines()
  on_screen = lines_on_screen(tab)
  for i, id in ["cut", "ridges", "valleys"] {
    expect saved[i + 1].contains("id=\"{id}\"") and saved[i + 1].contains(" d=\"{on_screen[i]}\"")
  }

  expect_printed(tab, corner => corner * 0.62)
}

test "the sheet's size is rounded up, but a length that's exactly whole stays as it is" {
  // The last sheet is 58 by 100 mm. In floats, that 58 and 100 × 1.1 are each a little over.
  (design, size, expected) = each(
    ("1_40_192_rectangle_gold_lying_unlit_0-0_0-180_240-180", "150", "312 × 630 mm"),
    ("3_7_40_rectangle_gold_lying_unlit_0-0_100-0", "100", "58 × 100 mm"),
    ("3_7_40_rectangle_gold_lying_unlit_0-0_100-0", "102", "60 × 102 mm"),
    ("3_7_40_rectangle_gold_lying_unlit_0-0_100-0", "110", "64 × 110 mm"),
  )

  tab = open_tab("/?design={design}")
  enter(tab, "Size", size)
  expect tab.texts(css("#sheet-size")) == [expected]
}

test "a large sheet zooms in further than 8 times, and the next sheet doesn't stay there" {
  tab = open_tab("/")
  tab.set_reduced_motion(true)
  whole = tab.bounding_box(css("#pattern")).width
  tab.click("Lampshade")
  enter(tab, "Size", "400")
  for _ in 0..4 { tab.click("Zoom in") }

  // Its sheet is 2,109 mm long, and the closest view is of 170.
  expect (tab.bounding_box(css("#pattern")).width / whole).is_near(12.41, 0.01)
  tab.click("Vault")
  expect (tab.bounding_box(css("#pattern")).width / whole).is_near(8.0, 0.01)
}
