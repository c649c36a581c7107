import test_tabs { css, open_blank_tab, open_tab }
import ./acting { point_on_board, pull }
import ./reading { path_at, profile_on }
import ./samples { vault }

with test_tabs

test "a point follows the drag from where it was taken, until it's let go" {
  tab = open_tab("/")
  pull(tab, (122, 143), (102, 167))
  tab.pointer_up()
  point_on_board(tab, 50, 50)
  expect profile_on(tab) == vault[..3] + [(100, 170)] + vault[4..]
  expect tab.texts(css("#board-hint")) == ["Bend 3 is at (100, 170) mm, and turns 83°."]
  expect tab.is_focused("Bend 3")
}

test "a drag that begins on the bare board moves nothing, and lets go of the selected point" {
  tab = open_tab("/")
  tab.click("Bend 2")
  pull(tab, (120, 40), (120, 140))
  tab.pointer_up()
  tab.press("delete")
  expect profile_on(tab) == vault and tab.is_disabled("Remove point")
}

test "pulling a + makes a bend there, and Escape takes it back" {
  tab = open_tab("/")
  pull(tab, (26, 57), (60, 50))
  expect profile_on(tab) == vault[..1] + [(60, 50)] + vault[1..]
  tab.press("escape")
  point_on_board(tab, 70, 70)
  tab.pointer_up()
  expect profile_on(tab) == vault
}

test "a second finger is ignored, and a canceled touch changes nothing" {
  tab = open_blank_tab()
  tab.add_touch_screen()
  tab.visit("/")
  tab.finger_down(css("#board"), 20.0, 150.0)
  tab.finger_move(css("#board"), 50.0, 170.0)
  tab.finger_down(css("#board"), 120.0, 34.0, finger: 2)
  tab.finger_move(css("#board"), 120.0, 70.0, finger: 2)
  tab.finger_up(finger: 2)
  expect profile_on(tab) == [(50, 10)] + vault[1..]
  tab.cancel_touch()
  expect profile_on(tab) == vault
}

test "the keys move, add and remove points" {
  tab = open_tab("/")
  tab.press_in("Bend 1", "left")
  tab.press("shift+up")
  expect profile_on(tab)[1] == (31, 94)
  tab.press("delete")
  expect profile_on(tab) == vault[..1] + vault[2..]
  tab.press_in("Add a bend in span 5", "enter")
  expect profile_on(tab).size == 7 and tab.is_focused("Bend 5")
}

test "an arrow with Alt, Ctrl or Meta moves nothing, and Backspace removes a point" {
  tab = open_tab("/")
  tab.focus("Bend 3")
  for held in ["alt", "ctrl", "meta"] {
    tab.press("{held}+up")
    expect profile_on(tab) == vault and tab.is_disabled("Undo")
  }

  tab.press(each("backspace", "delete"))
  expect profile_on(tab) == vault[..3] + vault[4..]
  expect tab.texts(css("#sheet-size")) == ["295 × 329 mm"]
  expect tab.texts(css("#board-hint")) == ["Bend 3 is at (172, 128) mm, and turns 51°."]
}

test "points can be removed until only the ends are left" {
  tab = open_tab("/")
  tab.focus("Bend 1")
  for _ in 0..6 { tab.click("Remove point") }
  expect profile_on(tab) == [(20, 30), (220, 30)]
  expect tab.is_visible("A line needs both of its ends.")
  expect tab.texts(css(".legend li")) == ["7 ridge folds", "6 valley folds"]
}

test "when zigzags would cross, the pleats get shallower and the profile stays" {
  tab = open_tab("/")
  expect tab.texts(css("#depth-note"))
    == ["The zigzags stay clear. This profile has room for pleats 14.1 mm deep."]
  expect tab.count(css("#board .tight")) == 0

  // Bends 1 and 2 turn by 26.8° and 31.6°, and they're 56.9 mm apart.
  tab.type("Depth", "40")
  expect profile_on(tab) == vault
  expect tab.texts(css("#depth-note")) == [
    "The pleats are held to 14.1 mm. Any deeper, and zigzags 1 and 2 would run into each other."
      + " For more room, sharpen bend 1 or lengthen the yellow span.",
  ]

  expect path_at(tab, "#board .line")[0][1..3] == path_at(tab, "#board .pleats + .tight")[0]
}

test "the depth that was asked for comes back when there's room again" {
  tab = open_tab("/")
  tab.press_in("The end", "shift+right")
  expect tab.has_text(css("#depth-note"), "held to 10.7 mm. Any deeper, and zigzags 4 and 5")
  expect tab.has_text(css("#depth-note"), "sharpen bend 5")
  expect tab.value("Depth") == "14" and tab.texts(css("#sheet-size")) == ["267 × 338 mm"]
  tab.press("shift+left")
  expect tab.has_text(css("#depth-note"), "stay clear")
  expect tab.texts(css("#sheet-size")) == ["295 × 335 mm"]
}

test "a line that crosses itself gets a warning, and a ring where it does" {
  tab = open_tab("/?design=3_1_99_rectangle_gold_lying_unlit_0-50_90-50_90-100_50-100_50-45")
  expect tab.has_text(css("#clash-note"), "The paper runs into itself")
  y = (tab.attribute(css("#board .clash"), "cy") else "").to_float() else 0.0
  expect y.is_near(130.0, 1.0)
  tab.press_in("The end", "shift+up")
  expect tab.count(css("#clash-note, #board .clash")) == 0
}

test "there's no warning about paper that a leaf's outline cuts away" {
  // The hook's end reaches the raised lines of the first span. But only the leaf's tip is left
  // there, on the middle line, which passes 15 mm over a lowered one.
  tab = open_tab("/?design=4_20_200_rectangle_gold_lying_unlit_0-50_100-50_100-100_50-100_50-55")
  expect tab.count(css("#clash-note, #board .clash")) == 2
  tab.click("Cut to a leaf")
  expect tab.count(css("#clash-note, #board .clash")) == 0

  // With an odd number of pleats, the tip comes down on a raised line.
  tab.type("Number", "3")
  expect tab.count(css("#clash-note, #board .clash")) == 2
}

test "the note names the zigzag that would run off either end of the sheet" {
  for (points, bend) in [("0-0_0-12_90-12_90-90", 1), ("0-90_0-0_90-0_90-12", 2)] {
    tab = open_tab("/?design=3_30_99_rectangle_gold_lying_unlit_{points}")
    expect tab.texts(css("#depth-note")) == [
      "The pleats are held to 20.0 mm. Any deeper, and zigzag {bend} would run into the end of the"
        + " sheet. For more room, sharpen bend {bend} or lengthen the yellow span.",
    ]
  }
}

test "the band behind the line shows the pleats at their depth" {
  tab = open_tab("/?design=3_8_99_rectangle_gold_lying_unlit_10-0_10-50_40-50")
  corners =
    path_at(tab, "#board .pleats").map(facet => facet.map(at => (at.x, 180.0 - at.y)).sorted())
  expect corners == [
    [(6.0, 0.0), (6.0, 46.0), (14.0, 0.0), (14.0, 54.0)],
    [(6.0, 46.0), (14.0, 54.0), (40.0, 46.0), (40.0, 54.0)],
  ]
}

test "the deepest pleats are drawn in full when the profile has room for them" {
  tab = open_tab("/?design=1_39_60_rectangle_gold_lying_unlit_0-0_0-50_30-50")
  tab.type("Depth", "40")
  expect tab.texts(css("#depth-note"))
    == ["The zigzags stay clear. This profile has room for pleats 40.0 mm deep."]

  // Each strip is 40 mm deep and 30 across, and the right angle's zigzag reaches 20 mm each way.
  expect tab.attribute(css("#pattern .ridge"), "d") == "M50,0 50,30M0,70 50,30M50,30 100,70"
}

test "a point stays if its neighbors would be in line without it" {
  tab = open_tab("/?design=3_8_99_rectangle_gold_lying_unlit_0-0_40-0_60-50_80-0")
  tab.press_in("Bend 2", "delete")
  expect profile_on(tab) == [(0, 0), (40, 0), (60, 50), (80, 0)]
  expect tab.is_visible(
    "Without that point, its neighbors would be in line or too close. Move one of them first."
  )
}

test "the keys do nothing in the middle of a drag, so Escape still takes all of it back" {
  tab = open_tab("/")
  pull(tab, (120, 146), (120, 170))
  tab.press("left")
  tab.press("delete")
  expect profile_on(tab) == vault[..3] + [(120, 170)] + vault[4..]
  tab.press("escape")
  expect profile_on(tab) == vault and tab.is_disabled("Undo")
}

test "after Escape or Undo takes back a bend, the point that Delete would remove is picked out" {
  tab = open_tab("/")
  pull(tab, (26, 57), (60, 50))
  if each(true, false) {
    tab.press("escape")
    tab.pointer_up()
  } else {
    tab.pointer_up()
    tab.press("ctrl+z")
  }

  expect profile_on(tab) == vault
  expect tab.texts(css(".knob.selected")) == ["1"] and tab.is_enabled("Remove point")
  tab.press("delete")
  expect profile_on(tab) == vault[..1] + vault[2..]
}

type Step = focus(u8) | add_bend | nudge | delete | undo | redo | start_over
type Steps = List<Step> where it.size <= 8

test "whatever she has done, the keys change only the point that's picked out" (steps: Steps) {
  set_time_limit(5m)
  tab = open_tab("/?design=1_5_80_rectangle_gold_lying_unlit_20-20_60-120_180-120_220-20")
  for step in steps + [:nudge, :delete] {
    before = profile_on(tab)
    picked = tab.count(css(".knob.selected")) == 1
    id = if picked { tab.attribute(css(".knob.selected"), "id") } else { none }
    match step {
      :focus(n) => tab.focus(css("#point-{Int(n) % before.size}"))
      :add_bend => if tab.count(css("[aria-label='Add a bend in span 1']")) == 1 {
        tab.press_in("Add a bend in span 1", "enter")
      }
      :nudge => tab.press("up")
      :delete => tab.press("delete")
      :undo => tab.press("ctrl+z")
      :redo => tab.press("ctrl+shift+z")
      :start_over => tab.click("Plain")
    }

    if step is :nudge | :delete {
      after = profile_on(tab)
      for i, point in before { expect after.has(point) or id == "point-{i}" }
    }
  }
}
