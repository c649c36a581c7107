import test_tabs { css, open_tab }
import ./acting { point_on_board, pull }
import ./reading { earlier_on, profile_on }
import ./samples { vault }

with test_tabs

test "a preset replaces the whole design, and is marked until its profile is changed" {
  tab = open_tab("/")
  tab.click("Lampshade")
  expect profile_on(tab).size == 14 and tab.is_checked("Light inside")
  tab.focus("Bend 12")
  tab.click("Plain")
  expect profile_on(tab) == [(20, 90), (220, 90)] and not tab.is_checked("Light inside")
  expect tab.is_disabled("Remove point")
  expect tab.texts(css(".presets [aria-pressed=true]")) == ["Plain"]
  tab.press_in("The end", "up")
  expect tab.count(css(".presets [aria-pressed=true]")) == 0
}

test "Undo and Redo step through the changes, and a new change ends Redo" {
  tab = open_tab("/")
  expect tab.is_disabled("Undo") and tab.is_disabled("Redo")
  tab.type("Number", "3")
  tab.click("Plain")
  tab.click("Plain")
  tab.click("Undo")
  expect profile_on(tab) == vault and tab.value("Number") == "3"
  tab.press("ctrl+z")
  expect tab.value("Number") == "7" and tab.is_disabled("Undo")
  tab.press("ctrl+shift+z")
  expect tab.value("Number") == "3" and tab.is_enabled("Redo")
  tab.click("Cut to a leaf")
  expect tab.is_disabled("Redo")
}

test "a whole drag is one step, and Undo in the middle of one takes back only that" {
  tab = open_tab("/")
  pull(tab, (20, 30), (10, 10))
  point_on_board(tab, 40, 10)
  tab.pointer_up()
  pull(tab, (214, 57), (180, 50))
  expect profile_on(tab).size == 8
  tab.press("ctrl+z")
  point_on_board(tab, 170, 40)
  tab.pointer_up()
  expect profile_on(tab) == [(40, 10)] + vault[1..]
  tab.click("Undo")
  expect profile_on(tab) == vault and tab.is_disabled("Undo")
}

test "an earlier design shows its profile, paper and pleats, and the keys open all of it" {
  own = "1_9_150_leaf_indigo_standing_lit_0-0_50-50_100-0"
  tab = open_tab("/?design={own.replace("indigo", "gold")}")
  tab.click("Indigo paper")
  tab.click("Plain")
  expect earlier_on(tab) == ["1 pleat Indigo"]
  expect tab.attribute(css("#earlier path"), "d") == "M0,0 50,-50 100,0"
  expect tab.attribute(css("#earlier .swatch"), "style") == tab.attribute("Indigo paper", "style")
  tab.press_in("1 pleat Indigo", each("enter", "space"))
  expect tab.stored(:local, "design") == "\"{own}\"" and tab.is_focused("1 pleat Indigo")
}
