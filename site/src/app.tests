import test_tabs { css, open_tab }

with test_tabs

test "the sheet's size and its counts of folds follow the sliders" {
  tab = open_tab("/")
  tab.type("Number", "2")
  tab.type("Depth", "8")
  tab.type("Spread", "60")

  // Four strips are each 8 deep and 15 across. The vault's spans add up to 334.4 mm.
  expect tab.texts(css("#sheet-size")) == ["68 × 335 mm"]

  // Five zigzags have four ridges each, and three lines have three of each kind.
  expect tab.texts(css(".legend li")) == ["29 ridge folds", "9 valley folds"]
}
