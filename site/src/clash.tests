import vectors { vec2 }
import ./presets { Preset }
import ./samples { profile_of }
import ./sheet { Sheet }
import ./spans { Depth }

fn clash_of(pairs: [(Int, Int)], depth: Depth) -> Corner? {
  first_clash(Form(Sheet(profile_of(pairs), 3, depth, 100), 1.0))
}

test "a loop clashes where it crosses" {
  place = clash_of([(0, 50), (100, 50), (100, 100), (50, 100), (50, 0)], 200) else panic("missed")
  expect (place - vec2(50.0, 50.0)).length() < 1e-6
}

test "deep pleats can clash where the profile doesn't" {
  hook = [(0, 50), (100, 50), (100, 100), (50, 100), (50, 55)]
  expect clash_of(hook, 90) is none and clash_of(hook, 120) is not none
}

test "no preset clashes, though the lampshade's ends meet" {
  for preset in Preset.all {
    design = preset.design()
    expect first_clash(Form(design.sheet(), 1.0)) is none
  }
}
