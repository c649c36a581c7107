import vectors { vec2 }
import ./presets { Preset }
import ./samples { profile_of }
import ./sheet { Sheet }
import ./spans { Depth }

fn clash_of(pairs: [(Int, Int)], depth: Depth) -> Corner? {
  first_clash(Form(Sheet(profile_of(pairs), 3, depth, 100), 1.0))
}

test "a loop clashes where it crosses" {
  place = clash_of([(0, 50), (100, 50), (100, 100), (50, 100), (50, 0)], 200) else panic("missed")
  expect (place - vec2(50.0, 50.0)).length() < 1e-6
}

test "deep pleats can clash where the profile doesn't" {
  hook = [(0, 50), (100, 50), (100, 100), (50, 100), (50, 55)]
  expect clash_of(hook, 90) is none and clash_of(hook, 120) is not none
}

test "ends that run side by side clash if the ridges of one face those of the other" {
  // The ends overlap for 80 mm, and are 6 mm apart.
  ring = [(160, 20), (20, 20), (120, 150), (220, 26), (80, 26)]
  place = clash_of(ring, 200) else panic("missed")
  expect 80.0 <= place.x <= 160.0 and place.y.is_near(23.0, 0.01)
  expect clash_of(ring, 50) is none
}

test "a line clashes if it runs along itself, and then leaves on the far side" {
  loop_over = [(0, 60), (220, 60), (220, 140), (60, 140), (60, 60), (120, 60), (120, 10)]
  expect clash_of(loop_over, 100) is not none
}

test "no preset clashes, though the lampshade's ends meet" {
  for preset in Preset.all {
    design = preset.design()
    expect first_clash(Form(design.sheet(), 1.0)) is none
  }
}
