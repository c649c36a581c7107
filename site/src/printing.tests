import test_tabs { BrowserTab, css, open_tab, role }
import ./acting { choose_several, copy_link, enter }

with test_tabs

fn choices_on(tab: BrowserTab) -> List<Text> { tab.texts(css("#fit-note, #choices label")) }

test "a small sheet needs no choice of size" {
  tab = open_tab("/?design=2_5_80_rectangle_gold_lying_unlit_0-0_50-50_100-0")
  tab.click("Print…")
  expect tab.is_visible("The sheet fits one page at 100%.")
  tab.press("escape")
  expect tab.count(css("dialog")) == 0
}

test "the steps say which way to fold each kind of line, and how far to gather the pleats" {
  tab = open_tab("/")
  tab.click("Print…")
  steps = tab.texts(css(".steps li"))
  expect steps[0].starts_with("Cut along the black edge")
  expect steps[2].contains("solid red line up into a ridge")
    and steps[2].contains("dashed blue line down into a valley")
  expect steps[3].ends_with("until they're 136 mm across.")
}

test "the Vault's pages follow her paper, which is remembered and isn't part of the design" {
  tab = open_tab("/")
  link = copy_link(tab)
  tab.click("Print…")
  expect tab.is_checked("A4") and tab.is_visible("The sheet is 295 × 335 mm. Print it:")
  for (paper, percent, pages) in [
    ("A4", 62, 4), ("US Letter", 64, 4), ("A3", 91, 2), ("Tabloid", 85, 2),
  ] {
    tab.click(paper)
    expect choices_on(tab) == ["On one page, at {percent}%", "At your size, 100%, on {pages} pages"]
    expect tab.is_checked("On one page, at {percent}%")
  }

  tab.press("escape")
  expect tab.is_disabled("Undo") and tab.value("Size") == "100"
  tab.reload()
  expect copy_link(tab) == link
  tab.click("Print…")
  expect tab.is_checked("Tabloid")
}

test "two tabs share her paper, and another browser doesn't" {
  (one, other, friend) = (open_tab("/"), open_tab("/"), open_tab("/", browser: "friend"))
  for tab in [one, other, friend] { tab.click("Print…") }
  one.click("A3")
  expect other.is_checked("A3") and friend.is_checked("A4")
  expect choices_on(other) == ["On one page, at 91%", "At your size, 100%, on 2 pages"]
}

test "she can choose her paper when what's saved is damaged, and there's no room to save" {
  tab = open_tab("/")
  tab.store(:local, "paper", "\"papyrus\"")
  tab.reload()
  tab.set_storage_full(true)
  tab.click("Print…")
  expect tab.is_checked("A4")
  tab.click("A3")
  expect tab.is_checked("A3") and tab.is_checked("On one page, at 91%")
}

test "the Vault at 200% takes 12 pages, and the folded size and steps are for the size that's printed" {
  tab = open_tab("/")
  enter(tab, "Size", "200")
  tab.click("Print…")
  expect tab.is_visible("The sheet is 590 × 669 mm. Print it:")
  expect choices_on(tab) == ["On one page, at 62%", "At your size, 200%, on 12 pages"]
  expect tab.has_text(css(".steps"), "they're 136 mm across")
  expect tab.is_visible("Folded at 62%, it's 132 mm wide, 73 mm high and 136 mm in spread.")
  choose_several(tab)
  expect tab.is_visible("Folded at 200%, it's 427 mm wide, 235 mm high and 440 mm in spread.")
  expect tab.has_text(css(".steps"), "they're 440 mm across")
  expect tab.texts(css(".steps li"))[0].starts_with("Trim each page on its green dots.")
}

test "a sheet of 200 by 183 mm just fits A4, turned, and one that's a millimeter longer doesn't" {
  tab = open_tab("/?design=5_12_160_rectangle_gold_lying_unlit_0-0_183-0")
  tab.click("Print…")
  expect choices_on(tab) == ["The sheet fits one page at 100%, turned."]
  tab.visit("/?design=5_12_160_rectangle_gold_lying_unlit_0-0_184-0")
  tab.click("Print…")
  expect choices_on(tab) == ["On one page, at 99%, turned", "At your size, 100%, on 2 pages"]
}

test "the Lampshade is turned to take 3 pages, but not to take one" {
  tab = open_tab("/")
  tab.click("Lampshade")
  tab.click("Print…")
  expect choices_on(tab) == ["On one page, at 47%", "At your size, 100%, on 3 pages, turned"]
}

test "over a hundred pages are counted but not allowed, even if she chose them on other paper" {
  tab = open_tab("/?design=20_40_300_rectangle_gold_lying_unlit_0-0_240-0")
  enter(tab, "Size", "400")
  tab.click("Print…")
  expect choices_on(tab) == ["On one page, at 15%, turned", "At your size, 400%, on 152 pages"]
  expect tab.is_disabled("At your size, 400%, on 152 pages")
  expect tab.is_visible("That's over 100 pages. Try larger paper, or a smaller size.")
  tab.click("A3")
  tab.click("At your size, 400%, on 72 pages, turned")
  expect tab.count(css("figure")) == 72
  tab.click("A4")
  expect tab.is_checked("On one page, at 15%, turned")
  tab.click("Print")
  tab.set_printing(true)
  [caption] = tab.texts(css("figcaption")) else panic("one page should be printed")
  expect caption.starts_with("245 × 36 mm, at 15%.")
}

test "her choice of several pages comes back when it's allowed again, until she reloads" {
  tab = open_tab("/?design=20_40_300_rectangle_gold_lying_unlit_size400_0-0_240-0")
  tab.click("Print…")
  tab.click("A3")
  tab.click("At your size, 400%, on 72 pages, turned")
  tab.click("A4")
  expect tab.is_checked("On one page, at 15%, turned")
  tab.click("A3")
  expect tab.is_checked("At your size, 400%, on 72 pages, turned")
  tab.reload()
  tab.click("Print…")
  expect tab.is_checked("A3") and tab.is_checked("On one page, at 22%, turned")
}

test "the map has the pages that will be printed, over the sheet as it's turned" {
  tab = open_tab("/?design=1_40_192_rectangle_gold_lying_unlit_0-0_0-180_240-180")
  tab.click("Print…")
  expect tab.count(css("#page-map rect")) == 1
  expect tab.attribute(css("#page-map .paper"), "d") == "M0,0 122.72,0 122.72,247.8 0,247.8Z"
  choose_several(tab)
  expect tab.attribute(css("#page-map .paper"), "d") == "M420,0 420,208 0,208 0,0Z"
  expect tab.attribute(role(:img, "A map of the sheet on 3 pages"), "viewBox") == "0 0 535 253"
  for i, left in ["0", "175", "350"] {
    page = css("#page-map rect:nth-of-type({i + 1})")
    expect ["x", "y", "width", "height"].map(name => tab.attribute(page, name) else "")
      == [left, "0", "185", "253"]
  }
}

test "the dialog fits a phone, and opens with both the papers and Print in view" {
  tab = open_tab("/")
  tab.resize(360, 740)
  tab.click("Print…")
  expect not tab.overflows_horizontally(css("dialog"))
  dialog = tab.bounding_box(css("dialog"))
  expect dialog.width <= 360.0
  for box in [tab.bounding_box("A4"), tab.bounding_box("Print")] {
    expect dialog.y < box.y and box.y + box.height <= dialog.y + dialog.height
  }
}
