import test_tabs { css, open_tab }
import ./acting { choose_several, enter }
import ./presets { Preset }

with test_tabs

const steep = "/?design=20_40_40_rectangle_coral_lying_unlit_0-90_115-94_125-94_240-98"
const step = "/?design=7_9_220_rectangle_gold_lying_unlit_0-0_110-10_120-10_230-20"

test "close zigzags are warned of beside the note that the pleats are held, cut or uncut" {
  tab = open_tab(steep)
  for outline in ["rectangle", "leaf"] {
    tab.click("Cut to a {outline}")
    expect tab.has_text(css("#depth-note"), "The pleats are held to 3.9 mm.")
    expect tab.texts(css("#close-note")) == [
      "Zigzags 1 and 2 are 0.18 mm apart at full size, which is too close to score."
        + " Try fewer or shallower pleats, or more spread.",
    ]
  }
}

test "close zigzags keep their depth, and aren't said to stay clear until they do" {
  tab = open_tab(step)
  expect tab.has_text(css("#close-note"), "Zigzags 1 and 2 are 0.91 mm apart")
  expect not tab.screen().contains("stay clear") and not tab.screen().contains("held to")
  tab.type("Depth", "7")
  expect tab.count(css("#close-note")) == 0 and tab.screen().contains("stay clear")
}

test "no preset gets a warning" {
  tab = open_tab("/")
  for preset in Preset.all {
    tab.click(preset.label)
    expect tab.count(css(".note")) == 1 and tab.has_text(css(".note"), "stay clear")
  }
}

test "zigzags are warned of at 0.99 mm, and not at 1.00" {
  tab = open_tab(step)
  tab.type("Depth", "8")
  expect tab.has_text(css("#close-note"), "are 0.99 mm apart")
  tab.type("Spread", "222")
  expect tab.count(css("#close-note")) == 0
}

const shallow_step = "/?design=7_7_220_rectangle_gold_lying_unlit_0-0_110-10_120-10_230-20"

test "zigzags are measured at her size" {
  tab = open_tab(shallow_step)
  for size in ["100", "90"] {
    enter(tab, "Size", size)
    expect tab.count(css(".note")) == 1 and tab.has_text(css(".note"), "stay clear")
  }

  enter(tab, "Size", "89")
  expect tab.has_text(css("#close-note"), "Zigzags 1 and 2 are 0.99 mm apart at 89%,")
  expect not tab.screen().contains("stay clear")
}

test "the dialog alone warns of zigzags that are too close on one page" {
  tab = open_tab(shallow_step)
  tab.click("Print…")
  tab.click("US Letter")
  expect tab.is_checked("On one page, at 81%, turned")
  expect tab.has_text(css("#print-close-note"), "Zigzags 1 and 2 are 0.90 mm apart at 81%,")
  expect tab.count(css("#close-note")) == 0
  tab.click("At your size, 100%, on 2 pages")
  expect tab.count(css("dialog .note")) == 0
}

fn ring(points: Str) -> Text { "/?design=6_10_190_rectangle_ivory_standing_lit_{points}" }

const triangle = "120-20_40-20_120-160_200-20_120-20"

test "a ring with three bends is warned of, until it's opened or cut to a leaf" {
  tab = open_tab(ring(triangle))
  expect tab.texts(css("#seam-note")) == [
    "The ends don't match. They're 10.0 mm apart, so they can't be taped. Give the ring an even"
      + " number of bends, and ends that meet in the middle of a straight side.",
  ]

  tab.press_in("The end", "right")
  expect tab.count(css("#seam-note")) == 0
  tab.press("left")
  expect tab.count(css("#seam-note")) == 1
  tab.click("Cut to a leaf")
  expect tab.count(css("#seam-note")) == 0
}

test "a ring's ends are measured at her size" {
  tab = open_tab(ring(triangle))
  enter(tab, "Size", "250")
  expect tab.has_text(css("#seam-note"), "They're 25.0 mm apart")

  // Its sheet is 482.5 mm long.
  tab.click("Print…")
  expect tab.is_checked("On one page, at 52%")
  expect tab.has_text(css("#print-seam-note"), "They're 5.2 mm apart")
}

test "a square is warned of if it closes at a corner, however far it's shown folded" {
  tab = open_tab(ring("60-20_60-140_180-140_180-20_60-20"))
  expect tab.has_text(css("#seam-note"), "They're 7.1 mm apart")
  tab.type("How far it's folded", "30")
  expect tab.has_text(css("#seam-note"), "They're 7.1 mm apart")
}

test "a square that closes in the middle of a side gets no warning" {
  tab = open_tab(ring("120-20_60-20_60-140_180-140_180-20_120-20"))
  expect tab.count(css(".note")) == 1 and tab.has_text(css(".note"), "stay clear")
}

// A ring that has a steep step in it, and crosses itself.
const all_three =
  "/?design=20_3_40_rectangle_coral_lying_unlit_0-90_115-94_125-94_240-98_120-170_60-20_0-90"

test "the print dialog repeats each warning, and she can still print and save" {
  (address, count) = each(("/", 0), (steep, 1), (ring(triangle), 1), (all_three, 3))
  tab = open_tab(address)
  on_page = tab.texts(css("#close-note, #seam-note, #clash-note"))
  tab.click("Print…")
  tab.click("US Letter")
  choose_several(tab)
  expect on_page.size == count and tab.texts(css("dialog .note")) == on_page
  tab.click("Print")
  expect tab.count(css("dialog")) == 0
  tab.click("Save as SVG")
  expect tab.downloads().size == 1
}

// A tube on a flat base, with two feet. Each end runs 40 mm past the other's bend.
const tube = "30-40_170-40_210-140_30-140_70-40_210-40"

test "ends that would have to pass through each other are warned of, on the page and in the dialog" {
  (depth, outline) = (each(14, 1, 40), each("rectangle", "leaf"))
  points = each(tube, "210-40_70-40_30-140_210-140_170-40_30-40")
  tab = open_tab("/?design=7_{depth}_220_{outline}_coral_lying_unlit_{points}")
  expect tab.count(css("#clash-note, #board .clash")) == 2
  expect tab.has_text(css("#clash-note"), "The paper runs into itself")
  if depth == 14 { expect tab.texts(css("#sheet-size")) == ["295 × 676 mm"] }
  tab.click("Print…")
  expect tab.has_text(css("#print-clash-note"), "The paper runs into itself")
}

test "ends that just meet, or that can be laid one over the other, get no warning" {
  (start, end) = each((120, 120), (100, 140), (30, 140), (100, 210))
  points = "{start}-40_170-40_210-140_30-140_70-40_{end}-40"
  tab = open_tab("/?design=7_14_220_rectangle_coral_lying_unlit_{points}")
  tab.click("Print…")
  expect tab.count(css(".note")) == 1 and tab.has_text(css(".note"), "stay clear")
}
