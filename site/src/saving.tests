// Holds "Earlier designs" up to its rules, while she works in two tabs.
import test_tabs { BrowserTab, open_tab }
import ./reading { earlier_on, pick_earlier }

with test_tabs

// Every design here is the Plain preset with some number of pleats, so that number names it.
const preset = 7

fn recipe_for(pleats: Int) -> Text { "{pleats}_14_220_rectangle_coral_lying_unlit_20-90_220-90" }

fn number_in(text: Str) -> Int { text.to_int() else panic("{text} isn't a number") }

fn shown(tab: BrowserTab) -> Int { number_in(tab.value("Number")) }

fn saved(tab: BrowserTab) -> Int {
  number_in((tab.stored(:local, "design") else panic("nothing is saved"))[1..].cut('_').0)
}

fn listed(tab: BrowserTab) -> List<Int> { earlier_on(tab).map(text => number_in(text.cut(' ').0)) }

// There are so few that designs often come round again, and the list never fills.
type Pleats = Int where 4 <= it <= 7
type Step = set(Pleats) | click_preset | pick(u8) | open_link(Pleats) | undo | redo | reload
type Steps = List<(Bool, Step)> where it.size <= 16

fn take_step(tab: BrowserTab, step: Step) {
  match step {
    :set(pleats) => tab.type("Number", "{pleats}")
    :click_preset => tab.click("Plain")
    :pick(n) => if listed(tab).size > 0 { pick_earlier(tab, Int(n) % listed(tab).size) }
    :open_link(pleats) => tab.visit("/?design={recipe_for(pleats)}")
    :undo => tab.press("ctrl+z")
    :redo => tab.press("ctrl+shift+z")
    :reload => tab.reload()
  }
}

fn expect_listed_by_the_rules(steps: [(Bool, Step)]) {
  first = open_tab("/?design={recipe_for(1)}")
  first.type("Number", "2")
  first.reload()
  tabs = [first, open_tab("/")]

  // The link that each tab was opened by, until she changes something there.
  var links: List<Int?> = [none, none]
  var expected = List<Int>()
  for (is_second, step) in steps {
    at = if is_second { 1 } else { 0 }
    tab = tabs[at]
    (had, was_saved) = (shown(tab), saved(tab))
    take_step(tab, step)

    is_editing = step is :set(_) | :undo | :redo and had == was_saved and links[at] != had
    if saved(tab) != was_saved and was_saved != preset and not is_editing {
      expected.retain(other => other != was_saved)
      expected.insert(0, was_saved)
    }

    expect listed(tabs[0]) == expected and listed(tabs[1]) == expected

    if step is :set(_) | :click_preset | :pick(_) and shown(tab) != had {
      expect saved(tab) == shown(tab)
      links[at] = none
    }

    if step is :open_link(_) | :reload {
      links[at] = if tab.address() == "/" { none } else { shown(tab) }
    }
  }
}

test "the saved design is listed whenever anything but editing it replaces it" (steps: Steps) {
  set_time_limit(5m)
  expect_listed_by_the_rules(steps)
}
