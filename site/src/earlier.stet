// The list of her saved designs that something else has replaced.
import ./design { Design }
import ./link
import ./presets { is_preset }

const max_listed = 10

// The newest comes first.
pub type Earlier { pub readonly designs: List<Design> }
  claim @designs.size <= 10
  claim every design in @designs { not is_preset(design) }
  claim every later in 0..@designs.size {
    every sooner in 0..later { @designs[sooner] != @designs[later] }
  }

pub fn Earlier.new() -> Earlier { Earlier { designs: [] } }

pub fn Earlier.add(edit self, design: Design) {
  claim if is_preset(design) { identical(self, old self) }
  claim if not is_preset(design) {
    spec wanted = [design] + (old @designs).filter(other => other != design)
    @designs == wanted[..min(wanted.size, 10)]
  }

  // She only loses the last of ten, to a design that wasn't listed, and so once ten are newer.
  claim every i, other in old @designs {
    @designs.has(other) or (i == 9 and not (old @designs).has(design))
  }

  if is_preset(design) { return }
  if @designs.find(design) is some(at) { _ = @designs.remove(at) }
  @designs.insert(0, design)
  @designs.truncate(max_listed)
}

// Each design has a line to itself, with a link's check, so that damage to one is noticed and
// leaves the others.
pub fn write(earlier: Earlier) -> Text { earlier.designs.map(link.write).join("\n") }

pub fn read(text: Str) -> Earlier {
  var earlier = Earlier()
  for line in reverse text.lines() { earlier.add(link.read(line) else continue) }
  earlier
}
