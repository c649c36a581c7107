import ./presets { Preset }
import ./sheet { PleatCount }

fn vault_with(pleats: PleatCount) -> Design { Design { ..Preset.vault.design(), pleats } }

fn after_adding(counts: [PleatCount]) -> Earlier {
  var earlier = Earlier()
  for pleats in counts { earlier.add(vault_with(pleats)) }
  earlier
}

fn pleats_in(earlier: Earlier) -> List<Int> { earlier.designs.map(design => Int(design.pleats)) }

test "the newest ten are kept, and one that's listed again moves to the head" {
  expect pleats_in(after_adding([8, 9, 10, 11, 12, 13, 14, 15, 16, 17, 18, 12]))
    == [12, 18, 17, 16, 15, 14, 13, 11, 10, 9]
}

test "a preset isn't listed, but one in another color is" (preset: Preset) {
  var earlier = Earlier(), design = preset.design()
  earlier.add(design)
  expect earlier.designs.is_empty()
  design.display.color = if design.display.color == :gold { :moss } else { :gold }
  earlier.add(design)
  expect earlier.designs == [design]
}

test "a list reads back as it was written" (counts: List<PleatCount>) {
  expect read(write(after_adding(counts))) == after_adding(counts)
}

test "a damaged entry is skipped, and so is a repeat" {
  (one, other) = (write(after_adding([1])), write(after_adding([2])))
  lines: List<Text> = ["nonsense", one, "", other[..other.size - 1], one, other]
  expect pleats_in(read(lines.join("\n"))) == [1, 2]
}
