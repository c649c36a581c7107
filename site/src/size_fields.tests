import test_tabs { BrowserTab, css, open_tab }
import ./acting { copy_link, design_in, enter, pick_earlier, track_at }
import ./reading { data_at, earlier_on }

with test_tabs

test "a size is saved, undone and redone like the rest" {
  tab = open_tab("/")
  expect tab.value("Size") == "100"
  enter(tab, "Size", "25")
  enter(tab, "Size", " 400 ")
  tab.click("Undo")
  expect tab.value("Size") == "25"
  tab.click("Redo")
  tab.reload()
  expect tab.value("Size") == "400"
}

test "a size that isn't a whole number from 25 to 400 is refused" {
  tab = open_tab("/")
  enter(tab, "Size", each("24", "401", "150.5", "big", ""))
  expect tab.is_visible("Size has to be a whole number from 25 to 400.")
  expect tab.value("Size") == "100" and tab.is_disabled("Undo")
}

test "the Vault at 200% is linked and listed at that size, and a preset is at 100%" {
  tab = open_tab("/")
  enter(tab, "Size", "200")
  friend = open_tab("/?design={design_in(copy_link(tab))}", browser: "friend")
  expect friend.value("Size") == "200"
  tab.click("Vault")
  expect tab.value("Size") == "100" and earlier_on(tab) == ["7 pleats Coral, 200%"]
  pick_earlier(tab, 0)
  expect tab.value("Size") == "200"
}

test "an old link, save or entry opens at 100%, and every cut of a link at 125% is refused" {
  set_time_limit(2m)
  old_link = "v45-3303806019_3_9_150_leaf_moss_lying_unlit_0-0_50-50_100-0"
  tab = open_tab("/")
  tab.store(:local, "design", "\"2_9_150_leaf_gold_lying_unlit_0-0_50-50\"")
  tab.store(:local, "earlier", old_link)
  tab.reload()
  expect tab.value("Number") == "2" and tab.value("Size") == "100"
  expect earlier_on(tab) == ["3 pleats Moss"]

  tab.visit("/?design={old_link}")
  expect tab.value("Number") == "3" and tab.value("Size") == "100"
  enter(tab, "Size", "125")
  text = design_in(copy_link(tab))
  for size in 0..=text.size {
    tab.visit("/?design={text.first_bytes(size)}")
    expect tab.has_text(css("body"), "That link is damaged") == (size < text.size)
  }
}

test "at 200% the Vault's lengths are doubled, and its board, sliders and drawings stay" {
  tab = open_tab("/")
  drawings = ["#board .line", "#board .pleats", "#board .grid", "#pattern .ridge", "#form .shadow"]
  before = drawings.map(path => data_at(tab, path))
  expect tab.texts(css(".slider .number")) == ["7", "14.0 mm", "220 mm"]
  enter(tab, "Size", "200")
  for i, path in drawings { expect tab.attribute(css(path), "d") == before[i] }
  expect tab.value("Depth") == "14" and tab.value("Spread") == "220"
  expect tab.texts(css(".slider .number")) == ["7", "28.0 mm", "440 mm"]
  expect tab.attribute("Depth", "aria-valuetext") == "28.0 mm"
  expect tab.texts(css("#sheet-size")) == ["590 × 669 mm"]
  expect tab.has_text(css("#depth-note"), "room for pleats 28.2 mm deep")
  tab.click("Save as SVG")
  expect tab.downloads()[0].text().contains(`width="589.29mm" height="668.78mm"`)

  tab.type("Depth", "20")
  expect tab.has_text(css("#depth-note"), "held to 28.2 mm.")
  tab.focus("Bend 3")
  expect tab.texts(css("#board-hint"))
    == ["Bend 3 is at (120, 146) mm on the board, or (240, 292) mm at 200%, and turns 38°."]
}

test "the saved file's lines are at her size, and as wide and as dashed as ever" {
  tab = open_tab("/?design=1_16_60_rectangle_gold_lying_unlit_0-0_0-50_30-50")
  enter(tab, "Size", "25")
  tab.click("Save as SVG")
  expect tab.downloads()[0].text() == """
    <svg xmlns="http://www.w3.org/2000/svg" width="17mm" height="20mm" viewBox="0 0 17 20" fill="none" stroke-width="0.3">
      <path id="cut" stroke="black" d="M0,0 17,0 17,20 0,20Z"/>
      <path id="ridges" stroke="#c23b22" d="M8.5,0 8.5,10.5M0,14.5 8.5,10.5M8.5,10.5 17,14.5"/>
      <path id="valleys" stroke="#1f63ad" stroke-dasharray="1.6 1.1" d="M8.5,10.5 8.5,20"/>
    </svg>
    """
}

// The size, and then the folded width, height and spread.
fn figures_on(tab: BrowserTab) -> Text {
  ["Size", "Folded width", "Folded height", "Folded spread"]
    .map(field => tab.value(field))
    .join(" ")
}

test "the folded size is of the uncut, finished form, however it's shown" {
  tab = open_tab("/")
  enter(tab, "Size", "200")
  expect figures_on(tab) == "200 427 235 440"
  tab.click("Cut to a leaf")
  tab.type("How far it's folded", "30")
  tab.click("Stand on end")
  expect figures_on(tab) == "200 427 235 440"
}

test "she types the Lampshade's width, and gets the largest size that's no wider" {
  tab = open_tab("/")
  tab.click("Lampshade")
  expect figures_on(tab) == "100 174 174 190"
  tab.click("Stand on end")
  expect figures_on(tab) == "100 174 174 190"
  enter(tab, "Folded width", "300")
  expect figures_on(tab) == "172 299 299 327"
  enter(tab, "Folded width", "40")
  expect tab.is_visible("Folded width can't be less than 44 mm, which is at 25%.")
  expect figures_on(tab) == "172 299 299 327"
  enter(tab, "Folded width", "wide")
  expect tab.is_visible("Folded width has to be a number of millimeters.")
  expect figures_on(tab) == "172 299 299 327"
  enter(tab, "Folded width", "5000")
  expect figures_on(tab) == "400 696 696 760"
  tab.click("Undo")
  expect figures_on(tab) == "172 299 299 327"
}

test "each figure can be typed, and it's the rounded figure that counts" {
  // At 200%, the Vault is 427.3 mm wide. At 100%, it's 116 + 7 × 12 / 55.3 = 117.52 high.
  (field, typed, expected) = each(
    ("Folded width", "427", "200 427 235 440"),
    ("Folded width", " 426.9 ", "199 425 234 438"),
    ("Folded height", "235", "200 427 235 440"),
    ("Folded spread", "55", "25 53 29 55"),
    ("Folded spread", "99999999999999999999999", "400 855 470 880"),
    ("Folded spread", "54", "100 214 118 220"),
    ("Folded height", "-300", "100 214 118 220"),
    ("Folded height", "", "100 214 118 220"),
    ("Folded height", "NaN", "100 214 118 220"),
  )

  tab = open_tab("/")
  enter(tab, field, typed)
  expect figures_on(tab) == expected
}

test "Tab enters a typed figure, as Enter does" {
  tab = open_tab("/")
  tab.type("Folded spread", "300")
  tab.press("tab")
  expect tab.value("Size") == "136" and tab.value("Folded spread") == "299"
  expect tab.texts(css("#sheet-size")) == ["401 × 455 mm"]
  points = "20-30_32-84_68-128_120-146_172-128_208-84_220-30"
  expect tab.stored(:local, "design") == "\"7_14_220_rectangle_coral_lying_unlit_size136_{points}\""
}

fn click_track(tab: BrowserTab, slider: Str, amount: Int) {
  (x, y) = track_at(tab, slider, amount)
  tab.point_at(slider, x, y)
  tab.pointer_down()
  tab.pointer_up()
  expect tab.value(slider) == "{amount}"
}

test "a figure that's typed without Enter is for the design before she clicked a slider" {
  tab = open_tab("/")
  tab.type("Folded spread", "300")
  click_track(tab, "Spread", 58)
  expect tab.value("Size") == "136" and tab.value("Folded spread") == "79"
  expect tab.texts(css("#sheet-size")) == ["278 × 455 mm"]
  tab.click("Undo")
  expect tab.value("Size") == "136" and tab.value("Folded spread") == "299"
  tab.click("Undo")
  expect figures_on(tab) == "100 214 118 220" and tab.is_disabled("Undo")

  tab.click("Plain")
  tab.type("Folded height", "20")
  click_track(tab, "Depth", 2)
  expect tab.value("Size") == "146"
}

// What's shown and what's saved, now and after each Undo.
fn steps_back(tab: BrowserTab) -> List<Text> {
  var steps = List<Text>()
  loop {
    steps.push("{figures_on(tab)} {tab.stored(:local, "design") else ""}")
    if tab.is_disabled("Undo") { return steps }
    tab.click("Undo")
  }
}

// A press at a place in a control, which then moves this far to the right.
const presses: List<(Text, F64, F64, F64)> = [
  ("Number", 20.0, 8.0, 60.0), ("Depth", 20.0, 8.0, 0.0), ("Spread", 20.0, 8.0, 0.0),
  ("Spread", 20.0, 8.0, 60.0), (css("#board"), 20.0, 150.0, -20.0),
  (css("#board"), 26.0, 123.0, -20.0), ("Plain", 9.0, 9.0, 0.0), ("Cut to a leaf", 9.0, 9.0, 0.0),
  ("Gold paper", 9.0, 9.0, 0.0), ("Stand on end", 9.0, 9.0, 0.0), ("Undo", 9.0, 9.0, 0.0),
  ("Size", 9.0, 9.0, 0.0), (css("#form"), 0.0, 0.0, 20.0),
]

test "whatever she clicks or touches after typing a figure, it's as if she had pressed Enter" {
  set_time_limit(120s)
  (is_touch, (target, x, y, move)) = (each(false, true), presses[each(0..presses.size)])
  steps = ["enter", "no enter"].map(way => {
    tab = open_tab("/", browser: way)
    tab.type("Number", "3")
    tab.type(if target == "Spread" { "Folded spread" } else { "Folded width" }, "300")
    if way == "enter" { tab.press("enter") }
    if is_touch {
      tab.finger_down(target, x, y)
      if move != 0.0 { tab.finger_move(target, x + move, y) }
      tab.finger_up()
    } else {
      tab.point_at(target, x, y)
      tab.pointer_down()
      tab.point_at(target, x + move, y)
      tab.pointer_up()
    }

    steps_back(tab)
  })

  expect steps[1] == steps[0]
}

test "a click in the field that she's typing in doesn't enter its figure" {
  tab = open_tab("/")
  tab.type("Folded spread", "300")
  tab.click("Folded spread")
  expect figures_on(tab) == "100 214 118 300" and tab.is_focused("Folded spread")
}
