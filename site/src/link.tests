import ./design { DepthMm }
import ./display { Display }
import ./outline { Outline }
import ./samples { Sketch }
import ./sheet { PleatCount, SpreadMm }
import ./size { SizePercent }

data Trial {
  sketch: Sketch,
  sizes: (PleatCount, DepthMm, SpreadMm),
  outline: Outline,
  display: Display,
  size: SizePercent?,
}

fn Trial.design(self) -> Design {
  (pleats, depth_mm, spread_mm) = @sizes
  Design {
    profile: @sketch.profile(),
    pleats,
    depth_mm,
    spread_mm,
    outline: @outline,
    display: @display,
    size: @size else 100,
  }
}

test "a whole link opens as its design, and any cut of it is refused" (trial: Trial) {
  text = write(trial.design())
  expect read(text) == trial.design()
  for size in 0..text.size { expect read(text.first_bytes(size)) is none }
}

test "a link that has lost or changed a character is never another design" (
  trial: Trial,
  digit: u8,
) {
  text = write(trial.design())
  for at in 0..text.size {
    for middle in ["", "{digit % 10}"] {
      opened = read("{text[..at]}{middle}{text[at + 1..]}")
      expect opened is none or opened == trial.design()
    }
  }
}

// The check was worked out with Python's zlib.
test "links that people have copied go on working, with a check or without" {
  body = "3_9_150_leaf_gold_lying_unlit_0-0_50-50"
  design = recipe.read(body) else panic("the sample is damaged")
  expect read("v39-354450640_{body}") == design and read(body) == design
}
