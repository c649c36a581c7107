import test_tabs { css, open_tab }
import ./reading { profile_on }

with test_tabs

test "a preset replaces the whole design, and is marked until its profile is changed" {
  tab = open_tab("/")
  tab.click("Lampshade")
  expect profile_on(tab).size == 14 and tab.is_checked("Light inside")
  tab.focus("Bend 12")
  tab.click("Plain")
  expect profile_on(tab) == [(20, 90), (220, 90)] and not tab.is_checked("Light inside")
  expect tab.is_disabled("Remove point")
  expect tab.texts(css(".presets [aria-pressed=true]")) == ["Plain"]
  tab.press_in("The end", "up")
  expect tab.count(css(".presets [aria-pressed=true]")) == 0
}
