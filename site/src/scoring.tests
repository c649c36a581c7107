// The switch for gaps at meeting points, and the lines that it gives on the screen, in the file and
// on paper.
import test_tabs { BrowserTab, css, open_tab }
import ./acting { choose_several, copy_link, enter, print_several }
import ./reading { data_at, earlier_on, expect_printed, lines_in_print, lines_on_screen, pieces_of }

with test_tabs

const switch = "Gaps at meeting points"

// Its sheet is 68 by 80 mm, and its one meeting point is at (34, 42).
const corner = "/?design=1_16_60_rectangle_gold_lying_unlit_0-0_0-50_30-50"

fn open_with_gaps(address: Str) -> BrowserTab {
  tab = open_tab(address)
  tab.click(switch)
  tab
}

fn saved_file(tab: BrowserTab) -> Text {
  tab.click("Save as SVG")
  (tab.downloads().last() else panic("nothing was saved")).text()
}

// The path data of the cut edge, the ridges and the valleys.
fn lines_in_file(tab: BrowserTab) -> List<Text> {
  saved_file(tab).lines().filter_map(line => Text((try line.cut_text(` d="`).1).cut('"').0))
}

test "the switch starts off, and stops each crease 2 mm short on the screen, in the file and on paper" {
  tab = open_tab(corner)
  expect not tab.is_checked(switch)
  (file, lines) = (saved_file(tab), lines_on_screen(tab))

  tab.click(switch)
  expect lines_in_file(tab)
    == ["M0,0 68,0 68,80 0,80Z", "M34,0 34,40M0,58 32.19,42.85M35.81,42.85 68,58", "M34,44 34,80"]
  expect lines_on_screen(tab) == lines_in_file(tab)
  expect_printed(tab, place => place)
  expect lines_in_print(tab)[1] == "M34,0 34,40M0,58 32.19,42.85M35.81,42.85 68,58"

  tab.set_printing(false)
  tab.click(switch)
  expect saved_file(tab) == file and lines_on_screen(tab) == lines
  tab.set_printing(true)
  expect lines_in_print(tab) == lines
}

test "a gap is 2 mm at her size" {
  tab = open_with_gaps(corner)
  enter(tab, "Size", "200")
  expect lines_in_file(tab)[1..]
    == ["M68,0 68,82M0,116 66.19,84.85M69.81,84.85 136,116", "M68,86 68,160"]

  // The screen draws the sheet in millimeters at 100%.
  expect lines_on_screen(tab)[1..]
    == ["M34,0 34,41M0,58 33.1,42.43M34.9,42.43 68,58", "M34,43 34,80"]
  enter(tab, "Size", "50")
  expect lines_in_file(tab)[1].starts_with("M17,0 17,19M")
    and lines_in_file(tab)[2] == "M17,23 17,40"
}

test "an end that's on a leaf's edge stays there, and the edge stays whole" {
  tab = open_tab(corner)
  tab.click("Cut to a leaf")
  edge = lines_in_file(tab)[0]
  tab.click(switch)
  expect lines_in_file(tab)
    == [edge, "M34,0 34,40M7.22,54.6 32.19,42.85M35.81,42.85 60.78,54.6", "M34,44 34,80"]
}

test "a crease between two meeting points has a gap at each" {
  tab = open_with_gaps("/?design=1_16_60_rectangle_gold_lying_unlit_0-0_0-50_60-50_60-0")
  expect lines_in_file(tab)[2] == "M34,44 34,116"
    and lines_in_file(tab)[1].contains("M34,120 34,160")
}

test "a crease that's too short for its gaps keeps its middle third" {
  // The pleats are held to 18 mm, which leaves a ridge of 2 mm between the tips, from 59 to 61.
  tab = open_with_gaps("/?design=2_24_160_rectangle_gold_lying_unlit_0-0_0-50_20-50_20-10")
  expect lines_in_file(tab)[1].contains("M87.73,59.67 87.73,60.33")
}

// A path's shortest lines are this many and this long. Each end is written to a hundredth.
fn expect_shortest(data: Str, count: Int, mm: F64) {
  lengths = pieces_of(data).map(line => (line[1] - line[0]).length()).sorted_by(it => it)
  expect lengths[..count].all(length => length.is_near(mm, 0.011)) and lengths[count] > mm + 1.0
}

test "the Vault's shortest ridges are never left as specks, in the file or on paper" {
  (size, mm) = each(("152", 1.37), ("100", 0.9), ("230", 2.21))
  tab = open_with_gaps("/")
  enter(tab, "Size", size)
  expect_shortest(lines_in_file(tab)[1], 13, mm)
  if size == "152" {
    expect lines_in_file(tab)[1].contains("M63.98,130.18 63.98,131.55M")
  }

  print_several(tab)
  expect_shortest(lines_in_print(tab)[1], 13, mm)
}

test "a short crease that has one gap loses a third of its length, until that's 2 mm" {
  tab = open_with_gaps("/?design=1_16_60_rectangle_gold_lying_unlit_0-0_0-13_30-13")
  expect lines_in_file(tab)[1..]
    == ["M34,0 34,3.33M0,21 32.19,5.85M35.81,5.85 68,21", "M34,7 34,43"]
  enter(tab, "Size", "200")
  expect lines_in_file(tab)[1].starts_with("M68,0 68,8M")
}

test "a gap is 2 mm at the printed size, and there's none where a page ends" {
  tab = open_with_gaps("/?design=1_40_192_rectangle_gold_lying_unlit_0-0_0-180_240-180")
  tab.set_printing(true)
  expect lines_in_print(tab)[1].starts_with("M61.36,0 61.36,92.4M")
  expect lines_in_print(tab)[2] == "M61.36,96.4 61.36,247.8"

  tab.set_printing(false)
  tab.click("Print…")
  expect tab.texts(css("#choices label"))
    == ["On one page, at 59%", "At your size, 100%, on 3 pages, turned"]
  tab.press("escape")
  print_several(tab)
  expect tab.count(css("figure use[href='#printed']")) == 3
  expect lines_in_print(tab)[1].starts_with("M420,104 262,104M")
    and lines_in_print(tab)[2] == "M258,104 0,104"
}

test "Plain has no meeting points, so the switch leaves its file alone" {
  tab = open_tab("/")
  tab.click("Plain")
  file = saved_file(tab)
  tab.click(switch)
  expect saved_file(tab) == file
}

// What the page and the dialog say, with the form and the map of the pages.
fn all_but_the_scores(tab: BrowserTab) -> List<Text> {
  tab.click("Print…")
  choose_several(tab)
  drawings = ["#form .shadow", "#page-map .paper", "#page-map .creases"]
  found = tab.texts(css(".bench, dialog")) + drawings.map(selector => data_at(tab, selector))
  tab.press("escape")
  found
}

test "the switch leaves the form, the figures, the warnings and the pages alone" {
  tab = open_tab("/")
  tab.type("Depth", "20")
  before = all_but_the_scores(tab)
  tab.click(switch)
  expect all_but_the_scores(tab) == before
}

test "the switch is remembered, and isn't part of a design" {
  tab = open_tab(corner)
  link = copy_link(tab)
  tab.click(switch)
  expect copy_link(tab) == link and earlier_on(tab).is_empty()

  tab.type("Number", "2")
  tab.click("Undo")
  expect tab.value("Number") == "1" and tab.is_checked(switch)
  tab.reload()
  expect tab.is_checked(switch) and lines_on_screen(tab)[2] == "M34,44 34,80"
  tab.click("Vault")
  expect tab.is_checked(switch)
}

test "two tabs share the switch, and another browser doesn't" {
  (one, other) = (open_tab(corner), open_tab(corner))
  one.click(switch)
  expect other.is_checked(switch) and lines_on_screen(other)[2] == "M34,44 34,80"
  expect not open_tab(corner, browser: "friend").is_checked(switch)
  other.click(switch)
  expect not one.is_checked(switch) and lines_on_screen(one)[2] == "M34,42 34,80"
}

test "she can have gaps when what's saved is damaged, and there's no room to save" {
  tab = open_tab(corner)
  tab.store(:local, "gaps", "maybe")
  tab.reload()
  tab.set_storage_full(true)
  expect not tab.is_checked(switch)
  tab.click(switch)
  expect tab.is_checked(switch) and lines_in_file(tab)[2] == "M34,44 34,80"
}
