import test_tabs { css, open_tab }
import ./acting { copy_link, design_in, pick_earlier }
import ./presets { Preset }
import ./reading { earlier_on, profile_on }
import ./samples { vault }

with test_tabs

const roof_link = "/?design=3_9_150_leaf_gold_lying_unlit_0-0_50-50_100-0"
const roof: List<(Int, Int)> = [(0, 0), (50, 50), (100, 0)]
const damaged = "That link is damaged, so its design can't be shown."

test "the design is still there after a reload, and so is an Undo" {
  tab = open_tab("/")
  tab.click("Ripple")
  tab.type("Number", "11")
  tab.type("Depth", "3")
  tab.click("Undo")
  ripple = profile_on(tab)
  tab.reload()
  expect profile_on(tab) == ripple and tab.value("Number") == "11" and tab.value("Depth") == "14"
}

test "a copied link shows a friend the same sheet" {
  tab = open_tab("/")
  tab.click("Leaf")
  tab.press_in("Bend 2", "shift+up")
  friend = open_tab("/?design={design_in(copy_link(tab))}", browser: "friend")
  expect profile_on(friend) == profile_on(tab)
  expect friend.attribute(css("#pattern .ridge"), "d") == tab.attribute(css("#pattern .ridge"), "d")
}

test "looking at a link leaves her own design saved, and Undo goes back to it" {
  open_tab("/").type("Number", "11")
  tab = open_tab(roof_link)
  expect profile_on(tab) == roof and open_tab("/").value("Number") == "11"
  tab.click("Undo")
  tab.reload()
  expect profile_on(tab) == vault and tab.value("Number") == "11"
}

test "going back and forth between a link and her own design leaves her own saved" {
  open_tab("/").type("Number", "11")
  tab = open_tab(roof_link)
  tab.click("Undo")
  tab.click("Redo")
  expect profile_on(tab) == roof and open_tab("/").value("Number") == "11"
}

test "Undo from a link leaves what she has since done in another tab" {
  (own, linked) = (open_tab("/"), open_tab(roof_link))
  own.type("Number", "11")
  linked.click("Undo")
  expect open_tab("/").value("Number") == "11"
}

type Step = open_link | undo | redo | reload | copy_link | turn_form | work_in_other_tab
type Steps = List<Step> where it.size <= 8

test "a tab in which she only looks never touches what's saved" (steps: Steps) {
  set_time_limit(5m)
  own = open_tab("/?design=1_5_80_rectangle_gold_lying_unlit_0-0_50-0")
  var pleats = 2
  own.type("Number", "{pleats}")
  looking = open_tab(roof_link)
  for step in steps {
    match step {
      :open_link => looking.visit(roof_link)
      :undo => looking.press("ctrl+z")
      :redo => looking.press("ctrl+shift+z")
      :reload => looking.reload()
      :copy_link => looking.click("Copy link")
      :turn_form => looking.press_in(css("#form"), "left")
      :work_in_other_tab => {
        pleats += 1
        own.type("Number", "{pleats}")
      }
    }

    expect own.stored(:local, "design") == "\"{pleats}_5_80_rectangle_gold_lying_unlit_0-0_50-0\""
  }
}

test "a change to a linked design is kept, in place of the link" {
  tab = open_tab(roof_link)
  tab.type("Number", "5")
  tab.reload()
  expect profile_on(tab) == roof and tab.value("Number") == "5" and tab.address() == "/"
}

test "two tabs each keep their own design, and the last change is saved" {
  (one, other) = (open_tab("/"), open_tab("/"))
  one.type("Number", "2")
  other.type("Spread", "90")
  expect one.value("Spread") == "220" and other.value("Number") == "7"
  one.reload()
  expect one.value("Spread") == "90" and one.value("Number") == "7"
}

test "a damaged link is reported" {
  tab = open_tab("/?design=3_9_150_leaf")
  expect profile_on(tab) == vault
  expect tab.is_visible(damaged)
}

test "the page works when what's saved is damaged, or there's no room to save" {
  tab = open_tab("/")
  tab.store(:local, "design", "\"nonsense\"")
  tab.reload()
  expect profile_on(tab) == vault
  tab.set_storage_full(true)
  tab.click("Plain")
  expect profile_on(tab).size == 2
}

test "her design outlasts a look at every preset, and a reload" {
  tab = open_tab("/")
  tab.type("Number", "11")
  expect not tab.is_visible("Earlier designs")
  for preset in Preset.all { tab.click(preset.label) }
  tab.reload()
  expect tab.is_visible("Earlier designs") and earlier_on(tab) == ["11 pleats Coral"]
  pick_earlier(tab, 0)
  expect profile_on(tab) == vault and tab.value("Number") == "11"
  expect earlier_on(tab) == ["11 pleats Coral"]
  tab.click("Undo")
  expect profile_on(tab) == [(20, 90), (220, 90)] and tab.is_disabled("Undo")
}

test "her design outlasts a change to a link, and a change in an older tab" {
  first = open_tab("/")
  first.type("Number", "11")
  second = open_tab(roof_link)
  expect not second.is_visible("Earlier designs")
  second.click("Moss paper")
  expect earlier_on(second) == ["11 pleats Coral"]
  first.type("Number", "12")
  first.reload()
  expect profile_on(first) == vault and first.value("Number") == "12"
  expect earlier_on(first) == ["3 pleats Moss", "11 pleats Coral"]
}

test "a copied link opens whole, and is refused wherever it's cut" {
  set_time_limit(5m)
  tab = open_tab("/")
  tab.type("Number", "11")
  text = design_in(copy_link(tab))
  friend = open_tab("/?design={text}", browser: "friend")
  expect profile_on(friend) == vault and friend.value("Number") == "11"
  expect not friend.is_visible(damaged)

  friend.visit(roof_link)
  friend.type("Number", "1")
  own = friend.stored(:local, "design")
  for size in reverse 0..text.size {
    friend.visit("/?design={text.first_bytes(size)}")
    expect friend.is_visible(damaged) and profile_on(friend) == roof
    expect friend.stored(:local, "design") == own and earlier_on(friend).is_empty()
  }
}

test "a link from before links had a check still opens" {
  open_tab("/").click("Plain")
  points = "20-30_32-84_68-128_120-146_172-128_208-84_220-30"
  tab = open_tab("/?design=7_14_220_rectangle_coral_lying_unlit_{points}")
  expect profile_on(tab) == vault and not tab.is_visible(damaged)
}
