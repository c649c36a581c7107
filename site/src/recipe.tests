import ./samples { Sketch, profile_of }

test "a design reads back as it was written" (
  sketch: Sketch,
  sizes: (PleatCount, DepthMm, SpreadMm),
  outline: Outline,
  display: Display,
  size: SizePercent,
) {
  (pleats, depth_mm, spread_mm) = sizes
  design = Design { profile: sketch.profile(), pleats, depth_mm, spread_mm, outline, display, size }
  expect read(write(design)) == design
}

test "links that people already have go on working" {
  expect read("3_9_150_leaf_gold_standing_unlit_0-5_60-70") == Design {
    profile: profile_of([(0, 5), (60, 70)]),
    pleats: 3,
    depth_mm: 9,
    spread_mm: 150,
    outline: :leaf,
    display: Display { color: :gold, is_standing: true },
  }
}

test "a size is written before the points, unless it's 100%" {
  for (part, size) in [("", 100), ("size125_", 125)] {
    text = "3_9_150_leaf_gold_standing_unlit_{part}0-5_60-70"
    design = read(text) else panic("the sample is damaged")
    expect design.size == size and write(design) == text
  }
}

test "a damaged or unfoldable recipe is refused" {
  for text in [
    "",
    "3_9_150_leaf_gold_lying_lit",
    "3_9_150_leaf_gold_lying_lit_0-5_60",
    "0_9_150_leaf_gold_lying_lit_0-5_60-70",
    "3_41_150_leaf_gold_lying_lit_0-5_60-70",
    "3_9_150_star_gold_lying_lit_0-5_60-70",
    "3_9_150_leaf_gold_flying_lit_0-5_60-70",
    "3_9_150_leaf_gold_lying_lit_0-0_50-0_100-0",
    "3_9_150_leaf_gold_lying_lit_size24_0-5_60-70",
    "3_9_150_leaf_gold_lying_lit_size401_0-5_60-70",
    "3_9_150_leaf_gold_lying_lit_size_0-5_60-70",
    "3_9_150_leaf_gold_lying_lit_size125",
    "3_9_150_leaf_gold_lying_lit_0-5_9223372036854775807-70",
  ] {
    expect read(text) is none
  }
}
