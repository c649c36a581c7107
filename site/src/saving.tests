// Holds "Earlier designs" up to its rules, while she works in two tabs.
import test_tabs { BrowserTab, css, open_tab }
import ./acting { pick_earlier }
import ./reading { earlier_on }

with test_tabs

// Every design here is the Plain preset with some number of pleats, so that number names it.
const preset = 7

fn recipe_for(pleats: Int) -> Text { "{pleats}_14_220_rectangle_coral_lying_unlit_20-90_220-90" }

fn number_in(text: Str) -> Int { text.to_int() else panic("{text} isn't a number") }

fn pleats_on(tab: BrowserTab) -> Int { number_in(tab.value("Number")) }

fn saved_pleats(tab: BrowserTab) -> Int {
  number_in((tab.stored(:local, "design") else panic("nothing is saved"))[1..].cut('_').0)
}

fn listed_pleats(tab: BrowserTab) -> List<Int> {
  earlier_on(tab).map(text => number_in(text.cut(' ').0))
}

// There are so few that designs often come round again, and the list never fills.
type Pleats = Int where 4 <= it <= 7
type Step = set(Pleats) | click_preset | pick(u8) | open_link(Pleats) | undo | redo | reload
type Steps = List<(Bool, Step)> where it.size <= 16

fn take_step(tab: BrowserTab, step: Step) {
  match step {
    :set(pleats) => tab.type("Number", "{pleats}")
    :click_preset => tab.click("Plain")
    :pick(n) => if listed_pleats(tab).size > 0 {
      pick_earlier(tab, Int(n) % listed_pleats(tab).size)
    }
    :open_link(pleats) => tab.visit("/?design={recipe_for(pleats)}")
    :undo => tab.press("ctrl+z")
    :redo => tab.press("ctrl+shift+z")
    :reload => tab.reload()
  }
}

fn expect_listed_by_the_rules(steps: [(Bool, Step)]) {
  first = open_tab("/?design={recipe_for(1)}")
  first.type("Number", "2")
  first.reload()
  tabs = [first, open_tab("/")]

  // The link that each tab was opened by, until she changes something there.
  var links: List<Int?> = [none, none]
  var expected = List<Int>()
  for (is_second, step) in steps {
    at = if is_second { 1 } else { 0 }
    tab = tabs[at]
    (had, was_saved) = (pleats_on(tab), saved_pleats(tab))
    take_step(tab, step)

    is_editing = step is :set(_) | :undo | :redo and had == was_saved and links[at] != had
    if saved_pleats(tab) != was_saved and was_saved != preset and not is_editing {
      expected.retain(other => other != was_saved)
      expected.insert(0, was_saved)
    }

    expect listed_pleats(tabs[0]) == expected and listed_pleats(tabs[1]) == expected

    if step is :set(_) | :click_preset | :pick(_) and pleats_on(tab) != had {
      expect saved_pleats(tab) == pleats_on(tab)
      links[at] = none
    }

    if step is :open_link(_) | :reload {
      links[at] = if tab.address() == "/" { none } else { pleats_on(tab) }
    }
  }
}

test "the saved design is listed whenever anything but editing it replaces it" (steps: Steps) {
  set_time_limit(5m)
  expect_listed_by_the_rules(steps)
}

test "a preset lists the saved design in both tabs" {
  expect_listed_by_the_rules([(false, :click_preset)])
}

test "a change to a link lists the saved design, even if the link is to that design" {
  expect_listed_by_the_rules([(false, :set(4)), (false, :open_link(4)), (false, :set(5))])
}

test "Undo and Redo list the saved design only in a tab that didn't have it" {
  expect_listed_by_the_rules([
    (false, :set(4)), (false, :undo), (false, :redo), (true, :set(5)), (false, :undo),
    (true, :set(6)), (false, :redo),
  ])
}

test "a change after Undo has left a link is ordinary editing" {
  expect_listed_by_the_rules([(false, :open_link(4)), (false, :undo), (false, :set(5))])
}

// Its list has 18 pleats down to 9, and it shows the Plain preset.
fn tab_with_full_list() -> BrowserTab {
  tab = open_tab("/")
  for pleats in 8..=18 {
    tab.click("Plain")
    tab.type("Number", "{pleats}")
  }

  tab.click("Plain")
  tab
}

test "the newest ten are kept, and one that's replaced again moves to the head" {
  set_time_limit(120s)
  tab = open_tab("/")
  for pleats in 8..=18 {
    tab.click("Vault")
    tab.type("Number", "{pleats}")
  }

  tab.click("Plain")
  expect listed_pleats(tab) == [18, 17, 16, 15, 14, 13, 12, 11, 10, 9]
  pick_earlier(tab, 6)
  expect pleats_on(tab) == 12 and listed_pleats(tab) == [18, 17, 16, 15, 14, 13, 12, 11, 10, 9]
  tab.click("Plain")
  expect listed_pleats(tab) == [12, 18, 17, 16, 15, 14, 13, 11, 10, 9]
}

test "the last of ten opens, though the design that it replaces pushes it off the list" {
  tab = tab_with_full_list()
  tab.type("Number", "3")
  tab.press_in("9 pleats Coral", "enter")
  expect pleats_on(tab) == 9 and saved_pleats(tab) == 9
  expect listed_pleats(tab) == [3, 18, 17, 16, 15, 14, 13, 12, 11, 10]
  expect tab.is_focused(css("#earlier"))
}

test "a tab that hasn't heard from another still keeps that tab's design and entries" {
  other = open_tab("/?design={recipe_for(1)}", browser: "other")
  other.type("Number", "2")
  other.click("Plain")
  other.type("Number", "3")

  tab = open_tab("/")
  for key in ["design", "earlier"] {
    tab.store(:local, key, other.stored(:local, key), is_heard: false)
  }

  tab.click("Moss paper")
  tab.reload()
  expect listed_pleats(tab) == [3, 2]
}

test "a damaged entry is skipped, and the rest still show and are kept" {
  tab = tab_with_full_list()
  whole = tab.stored(:local, "earlier") else panic("nothing is listed")
  tab.store(:local, "earlier", whole.replace("17_14_", "1\"]\{_").replace("10_14_", "10_99_"))
  tab.reload()
  expect listed_pleats(tab) == [18, 16, 15, 14, 13, 12, 11, 9]
  tab.type("Number", "3")
  tab.click("Plain")
  expect listed_pleats(tab) == [3, 18, 16, 15, 14, 13, 12, 11, 9]
}

test "with room to save a design but not to list the last, the last stays saved" {
  tab = open_tab("/")
  tab.click("Lampshade")
  tab.type("Number", "11")

  // Chromium stores 5 MiB of characters for a site. Stet takes over 100 of those that are left.
  used = "design".size + (tab.stored(:local, "design") else "").size
  tab.store(:local, "filler", "x".repeat(5 * 1024 * 1024 - used - 220))
  tab.click("Plain")
  expect saved_pleats(tab) == 11
    and tab.is_visible("Your changes couldn't be saved on this device.")
  tab.store(:local, "filler", none)
  tab.type("Number", "3")
  tab.reload()
  expect pleats_on(tab) == 3 and listed_pleats(tab) == [11]
}
