import test_tabs { BrowserTab, css, open_tab, wait }
import ./measuring { extent }
import ./polygon
import ./presets { Preset }
import ./reading { facets_on, path_at }

with test_tabs

const slider = "How far it's folded"

// Four strips, which are each 8 mm deep and 15 mm across.
fn small_vault() -> BrowserTab {
  tab = open_tab("/")
  tab.type("Number", "2")
  tab.type("Depth", "8")
  tab.type("Spread", "60")
  tab
}

fn turn_with(tab: BrowserTab, key: Str, times: Int) {
  for _ in 0..times { tab.press_in(css("#form"), key) }
}

test "from the side, the form's creases are centered on the profile" {
  tab = small_vault()
  turn_with(tab, "right", 6)
  turn_with(tab, "up", 2)
  facets = facets_on(tab)
  expect facets.size == 24

  // The first two corners of a facet are the ends of the crease where it begins.
  starts = facets[..6].map(corners => polygon.middle(corners[..2])).sorted_by(start => start.x)
  scale = (starts[3].x - starts[0].x) / 100.0
  for i, (x, y) in [(0.0, 0.0), (12.0, 54.0), (48.0, 98.0), (100.0, 116.0), (152.0, 98.0)] {
    found = (starts[i] - starts[0]) / scale
    expect found.x.is_near(x, 0.05) and found.y.is_near(-y, 0.05)
  }
}

test "opened flat and seen from above, the form is the sheet" {
  tab = small_vault()
  tab.type(slider, "0")
  turn_with(tab, "right", 6)
  turn_with(tab, "down", 9)
  facets = facets_on(tab)
  size = extent(facets)
  expect (size.x / size.y).is_near(334.39 / 68.0, 0.002)
  expect (facets.sum(corners => polygon.area(corners)) / (size.x * size.y)).is_near(1.0, 0.001)
}

test "Fold it goes from flat to folded, and the slider interrupts it" {
  tab = small_vault()
  tab.set_frame_rate(5)
  folded = facets_on(tab)
  tab.click("Fold it")
  wait(1s)
  expect facets_on(tab) != folded
  wait(2s)
  expect facets_on(tab) == folded and tab.value(slider) == "100"

  tab.click("Fold it")
  wait(1s)
  tab.type(slider, "10")
  wait(3s)
  expect tab.value(slider) == "10"
}

test "a drag turns the form, until it's let go" {
  tab = small_vault()
  before = facets_on(tab)
  tab.point_at(css("#form"), 100.0, 100.0)
  tab.pointer_down()
  tab.point_at(css("#form"), 150.0, 100.0)
  tab.pointer_up()
  dragged = facets_on(tab)
  tab.point_at(css("#form"), 0.0, 50.0)
  expect dragged != before and facets_on(tab) == dragged
}

test "a level view has no shadow, and a preset brings back its own view without a step for Undo" {
  tab = open_tab("/")
  (facets, shadow) = (facets_on(tab), path_at(tab, ".shadow"))
  turn_with(tab, "up", 1)
  expect not path_at(tab, ".shadow").is_empty()
  turn_with(tab, "up", 1)
  expect path_at(tab, ".shadow").is_empty()
  tab.click("Vault")
  expect facets_on(tab) == facets and path_at(tab, ".shadow") == shadow and not shadow.is_empty()
  expect tab.is_disabled("Undo")
}

test "stood on end, the form is as tall as its spread" {
  tab = small_vault()
  tab.click("Stand on end")
  turn_with(tab, "right", 6)
  turn_with(tab, "up", 2)

  // The feet are 200 mm apart, and the pleats stand out 3.9 mm past each.
  size = extent(facets_on(tab))
  expect (size.x / size.y).is_near(207.81 / 60.0, 0.002)
}

fn nearest_fill(tab: BrowserTab) -> Text? { tab.attribute(css(".facets path:last-child"), "fill") }

test "the paper and the lamp change the colors, and not the shape" {
  tab = small_vault()
  (shape, coral) = (facets_on(tab), nearest_fill(tab))
  tab.click("Moss paper")
  moss = nearest_fill(tab)
  expect not path_at(tab, ".shadow").is_empty()
  tab.click("Light inside")
  expect coral != moss and moss != nearest_fill(tab)
  expect facets_on(tab) == shape and path_at(tab, ".shadow").is_empty()
}

test "opened flat, a leaf's facets fill its outline, whether it lies or stands" {
  is_standing = each(false, true)
  tab = open_tab("/")
  tab.click("Cut to a leaf")
  tab.type(slider, "0")
  turn_with(tab, "right", 6)
  if is_standing {
    tab.click("Stand on end")
    turn_with(tab, "up", 2)
  } else {
    turn_with(tab, "down", 9)
  }

  (facets, edge) = (facets_on(tab), path_at(tab, "#pattern .paper"))
  scale = extent(facets).length() / extent(edge).length()
  area = facets.sum(corners => polygon.area(corners)) / (scale * scale)
  expect (area / polygon.area(edge[0])).is_near(1.0, 0.0005)
}

test "the whole of each preset's form is in the picture" {
  tab = open_tab("/")
  expect tab.attribute(css("#form"), "viewBox") == "-208 -208 416 416"
  for preset in Preset.all {
    tab.click(preset.label)
    reach =
      facets_on(tab).flat_map(corners => corners.map(corner => corner.length())).max() else 0.0
    expect 100.0 < reach < 200.01
  }
}
