// The shape that the sheet is cut to. Cutting takes paper away, and moves none of what's left.
import vectors { vec2 }
import ./sheet { Flat, Sheet }

pub table Outline | label: Str {
  rectangle       | "Rectangle"
  leaf            | "Leaf"
}

const leaf_steps = 32

// It's always convex, so it cuts each facet and each crease into one piece at most.
pub fn Outline.edge(self, sheet: Sheet) -> List<Flat> {
  size = vec2(sheet.width_mm(), sheet.length_mm())
  unit: List<Flat> = match self {
    :rectangle => [vec2(0.0, 0.0), vec2(1.0, 0.0), vec2(1.0, 1.0), vec2(0.0, 1.0)]
    :leaf => unit_leaf()
  }

  unit.map(corner => corner * size)
}

fn unit_leaf() -> List<Flat> {
  half_width = List.filled_by(leaf_steps + 1, i => leaf_width(along(i)))
  widest = half_width.max() else 1.0
  right = List.filled_by(leaf_steps + 1, i => vec2(0.5 + 0.5 * half_width[i] / widest, along(i)))
  right + right[1..leaf_steps].reversed().map(corner => vec2(1.0 - corner.x, corner.y))
}

fn along(step: Int) -> F64 { F64(step) / F64(leaf_steps) }

// A leaf is round at its stalk, and pointed at its tip.
fn leaf_width(along: F64) -> F64 { along.pow(0.75) * (1.0 - along) }
