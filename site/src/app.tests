import test_tabs { css, open_tab }
import ./reading { profile_on }

with test_tabs

test "the sheet's size and its counts of folds follow the sliders" {
  tab = open_tab("/")
  tab.type("Number", "2")
  tab.type("Depth", "8")
  tab.type("Spread", "60")

  // Four strips are each 8 deep and 15 across. The vault's spans add up to 334.4 mm.
  expect tab.texts(css("#sheet-size")) == ["68 × 335 mm"]

  // Five zigzags have four ridges each, and three lines have three of each kind.
  expect tab.texts(css(".legend li")) == ["29 ridge folds", "9 valley folds"]
}

// It has the most points, the most pleats and the longest spans, and it's cut to a leaf.
fn largest_design() -> Text {
  points = List.filled_by(20, i => "{i % 2 * 240}-{i * 9}").join("_")
  "/?design=20_40_300_leaf_indigo_lying_unlit_{points}"
}

test "the largest design can be dragged, turned and folded" {
  set_time_limit(120s)
  tab = open_tab(largest_design())
  expect tab.count(css(".plus")) == 0
  expect tab.is_visible("Drag a point. The line has all the 20 that it can take.")
  for _ in 0..5 { tab.press_in(css("#form"), "left") }
  expect tab.count(css(".facets path")) > 500
  for _ in 0..5 { tab.press_in("Bend 9", "left") }
  expect profile_on(tab)[9] == (235, 81)
  tab.type("How far it's folded", "50")
  expect tab.count(css(".facets path")) > 500
}

test "the page fits a phone, and shows the form beside the sheet on a laptop" {
  tab = open_tab("/")
  tab.resize(360, 740)
  expect not tab.overflows_horizontally(css("html"))
  tab.resize(1280, 720)
  (form, sheet) = (tab.bounding_box(css("#form")), tab.bounding_box(css("#pattern")))
  expect form.x + form.width < sheet.x
    and (form.y + form.height / 2.0).is_near(sheet.y + sheet.height / 2.0, 1.0)
  expect form.y + form.height < 720.0
}

test "no run of random steps breaks the page" {
  set_time_limit(120s)
  tab = open_tab("/")
  tab.set_frame_rate(2)
  tab.run_random_steps(80)
}
