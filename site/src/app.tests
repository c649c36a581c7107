import test_tabs { BrowserTab, css, open_tab }
import ./design { DepthMm }
import ./measuring { extent, fitted }
import ./plain { Plain }
import ./polygon { Corner }
import ./profile { Profile }
import ./reading { earlier_on, facets_on, lines_on_screen, path_at, profile_on }
import ./samples { Sketch, extreme_profiles, profile_of }
import ./sheet { SpreadMm }

with test_tabs

test "README.md's example goes as it says" {
  tab = open_tab("/")
  tab.click("Plain")
  tab.click(css(".plus"))
  expect tab.texts(css("#board-hint")) == ["Bend 1 is at (120, 130) mm, and turns 44°."]
  tab.type("Number", "4")
  tab.type("Spread", "120")
  expect tab.value("Depth") == "14" and tab.texts(css("#sheet-size")) == ["165 × 216 mm"]
  expect tab.texts(css(".legend li")) == ["15 ridge folds", "7 valley folds"]
  expect tab.has_text(css("#depth-note"), "The zigzags stay clear.")
  linked = open_tab("/?design=4_14_120_rectangle_coral_lying_unlit_20-90_120-130_220-90")
  expect lines_on_screen(linked) == lines_on_screen(tab)

  tab.click("Print…")
  expect tab.is_checked("A4") and tab.is_visible("The sheet fits one page at 100%.")
  expect tab.is_visible("Folded at 100%, it's 205 mm wide, 46 mm high and 120 mm in spread.")
  tab.click("Print")
  tab.set_printing(true)
  [caption] = tab.texts(css("figcaption")) else panic("one page should be printed")
  expect caption.starts_with("165 × 216 mm, at 100%. Gather to 120 mm across.")
}

test "the sheet's size and its counts of folds follow the sliders" {
  tab = open_tab("/")
  tab.type("Number", "2")
  tab.type("Depth", "8")
  tab.type("Spread", "60")

  // Four strips are each 8 deep and 15 across. The vault's spans add up to 334.4 mm.
  expect tab.texts(css("#sheet-size")) == ["68 × 335 mm"]

  // Five zigzags have four ridges each, and three lines have three of each kind.
  expect tab.texts(css(".legend li")) == ["29 ridge folds", "9 valley folds"]
}

test "the sliders reach every size that a design can have" {
  tab = open_tab("/")
  for (slider, low, high) in [
    ("Number", "1", "20"), ("Depth", "1", "40"), ("Spread", "40", "300"),
  ] {
    expect tab.attribute(slider, "min") == low and tab.attribute(slider, "max") == high
  }
}

// It has the most points, the most pleats and the longest spans, and it's cut to a leaf.
fn largest_design() -> Text {
  points = List.filled_by(20, i => "{i % 2 * 240}-{i * 9}").join("_")
  "/?design=20_40_300_leaf_indigo_lying_unlit_{points}"
}

test "the largest design can be dragged, turned and folded" {
  set_time_limit(120s)
  tab = open_tab(largest_design())
  expect tab.count(css(".plus")) == 0
  expect tab.is_visible("Drag a point. The line has all the 20 that it can take.")
  for _ in 0..5 { tab.press_in(css("#form"), "left") }
  expect tab.count(css(".facets path")) > 500
  for _ in 0..5 { tab.press_in("Bend 9", "left") }
  expect profile_on(tab)[9] == (235, 81)
  tab.type("How far it's folded", "50")
  expect tab.count(css(".facets path")) > 500
}

test "the page fits a phone, and shows the form beside the sheet on a laptop" {
  tab = open_tab("/")
  tab.resize(360, 740)
  expect not tab.overflows_horizontally(css("html"))
  tab.resize(1280, 720)
  (form, sheet) = (tab.bounding_box(css("#form")), tab.bounding_box(css("#pattern")))
  expect form.x + form.width < sheet.x
    and (form.y + form.height / 2.0).is_near(sheet.y + sheet.height / 2.0, 1.0)
  expect form.y + form.height < 720.0
}

test "a full list of earlier designs fits a phone, and leaves the form in view on a laptop" {
  tab = open_tab("/")
  for pleats in 10..=20 {
    tab.type("Number", "{pleats}")
    tab.click("Plain")
  }

  expect earlier_on(tab).size == 10
  tab.resize(360, 740)
  expect not tab.overflows_horizontally(css("html"))
  tab.resize(1280, 720)
  form = tab.bounding_box(css("#form"))
  expect form.y + form.height < 720.0
}

test "no run of random steps breaks the page" {
  set_time_limit(120s)
  tab = open_tab("/")
  tab.set_frame_rate(2)
  tab.run_random_steps(80)
}

// The depth that the page says its pleats have.
fn depth_on(tab: BrowserTab, asked: DepthMm) -> F64 {
  (_, held) = tab.texts(css("#depth-note")).join("").cut_text("held to ")
  rest = held else return F64(asked)
  rest.cut(' ').0.to_float() else panic("the note has no depth")
}

// Pairs each expected shape with a drawn one of its own, in any order.
fn expect_drawn(take drawn: List<List<Corner>>, expected: [List<Corner>], mm: F64) {
  expect drawn.size == expected.size
  for shape in expected {
    found = drawn.find_where(other => {
      other.size == shape.size
        and List.filled_by(shape.size, i => other[i] - shape[i]).all(off => off.length() < mm)
    })

    _ = drawn.swap_remove(found else panic("nothing is drawn at {shape[0].x}, {shape[0].y}"))
  }
}

fn expect_like_plain(profile: Profile, pleats: Int, asked: DepthMm, spread: SpreadMm) {
  pairs = profile.points.map(point => (point.x, point.y))
  points = pairs.map(((x, y)) => "{x}-{y}").join("_")
  tab = open_tab("/?design={pleats}_1_{spread}_rectangle_gold_lying_unlit_{points}")
  tab.type("Depth", "{asked}")
  expect profile_on(tab) == pairs

  // The page rounds a zigzag's reach, which moves its tips by less than a thousandth of a
  // millimeter.
  depth = depth_on(tab, asked)
  plain = Plain(profile, pleats, depth, spread)
  expect depth <= F64(asked) and plain.narrowest_gap() > 1.999
  expect depth == F64(asked) or Plain { ..plain, depth: depth + 0.1 }.narrowest_gap() < 2.001

  // Paths are written to a hundredth of a millimeter.
  (ridges, valleys) = plain.creases()
  expect_drawn(path_at(tab, "#pattern .paper"), [plain.edge()], 0.01)
  expect_drawn(path_at(tab, "#pattern .ridge"), ridges, 0.01)
  expect_drawn(path_at(tab, "#pattern .valley"), valleys, 0.01)

  size = extent(plain.picture()).length()
  expect_drawn(fitted(facets_on(tab), size), fitted(plain.picture(), size), 0.1)
  tab.close()
}

type FewPleats = Int where 1 <= it <= 2

test "the depth, the sheet and the form on the page are those of a plain model" (
  sketch: Sketch,
  pleats: FewPleats,
  asked: DepthMm,
  spread: SpreadMm,
) {
  set_time_limit(5m)
  expect_like_plain(sketch.profile(), pleats, asked, spread)
}

test "the page agrees with the plain model on profiles at the limits" {
  set_time_limit(120s)
  for profile in extreme_profiles() { expect_like_plain(profile, 2, 40, 40) }
}

test "the page agrees with the plain model on the fewest and the most pleats" {
  for (pleats, depth, spread) in [(1, 1, 300), (3, 14, 220), (20, 40, 40)] {
    expect_like_plain(
      profile_of([(200, 20), (120, 100), (60, 30), (10, 90)]),
      pleats,
      depth,
      spread,
    )
  }
}
