import test_tabs { css, open_tab }
import ./reading { earlier_on, enter, pick_earlier }

with test_tabs

test "a size is saved, undone and redone like the rest" {
  tab = open_tab("/")
  expect tab.value("Size") == "100"
  enter(tab, "Size", "25")
  enter(tab, "Size", " 400 ")
  tab.click("Undo")
  expect tab.value("Size") == "25"
  tab.click("Redo")
  tab.reload()
  expect tab.value("Size") == "400"
}

test "a size that isn't a whole number from 25 to 400 is refused" {
  tab = open_tab("/")
  enter(tab, "Size", each("24", "401", "150.5", "big", ""))
  expect tab.is_visible("Size has to be a whole number from 25 to 400.")
  expect tab.value("Size") == "100" and tab.is_disabled("Undo")
}

test "the Vault at 200% is linked and listed at that size, and a preset is at 100%" {
  tab = open_tab("/")
  enter(tab, "Size", "200")
  tab.click("Copy link")
  friend = open_tab("/?{(tab.copied() else "").cut('?').1 else ""}", browser: "friend")
  expect friend.value("Size") == "200"
  tab.click("Vault")
  expect tab.value("Size") == "100" and earlier_on(tab) == ["7 pleats Coral, 200%"]
  pick_earlier(tab, 0)
  expect tab.value("Size") == "200"
}

test "an old link, save or entry opens at 100%, and every cut of a link at 125% is refused" {
  set_time_limit(2m)
  old_link = "v45-3303806019_3_9_150_leaf_moss_lying_unlit_0-0_50-50_100-0"
  tab = open_tab("/")
  tab.store(:local, "design", "\"2_9_150_leaf_gold_lying_unlit_0-0_50-50\"")
  tab.store(:local, "earlier", old_link)
  tab.reload()
  expect tab.value("Number") == "2" and tab.value("Size") == "100"
  expect earlier_on(tab) == ["3 pleats Moss"]

  tab.visit("/?design={old_link}")
  expect tab.value("Number") == "3" and tab.value("Size") == "100"
  enter(tab, "Size", "125")
  tab.click("Copy link")
  text = (tab.copied() else "").cut_text("?design=").1 else panic("no link was copied")
  for size in 0..=text.size {
    tab.visit("/?design={text.first_bytes(size)}")
    expect tab.has_text(css("body"), "That link is damaged") == (size < text.size)
  }
}
