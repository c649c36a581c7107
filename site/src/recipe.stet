// A design as a short line of text, which is what's saved, and most of a link. The points come
// last, as in "7_14_220_rectangle_coral_lying_unlit_20-30_120-146_220-30". Any size but 100% goes
// just before them, as in "unlit_size125_20-30", so a design at 100% is written as it always was.
import ./design { DepthMm, Design }
import ./display { Display, PaperColor }
import ./outline { Outline }
import ./profile { Point, Profile }
import ./sheet { PleatCount, SpreadMm }
import ./size { SizePercent }

pub fn write(design: Design) -> Text {
  Display { color, is_standing, is_lit } = design.display
  stance = if is_standing { "standing" } else { "lying" }
  light = if is_lit { "lit" } else { "unlit" }
  points = design.profile.points.map(point => "{point.x}-{point.y}").join("_")
  size = if design.size == 100 { "" } else { "size{design.size}_" }
  sizes = "{design.pleats}_{design.depth_mm}_{design.spread_mm}"
  "{sizes}_{design.outline.name}_{color.name}_{stance}_{light}_{size}{points}"
}

// Returns none unless the whole text is a design that can be folded.
pub fn read(text: Str) -> Design? {
  parts = text.split('_').list()
  [pleats, depth, spread, outline, color, stance, light, next, ..] = parts else return none
  (size, first_point) = if next.strip_prefix("size") is some(digits) {
    (try digits.to_int(), 8)
  } else {
    (100, 7)
  }

  var points = List<Point>()
  for part in parts[first_point..] {
    (x, y) = part.cut('-')
    points.push(Point { x: try x.to_int(), y: try (try y).to_int() })
  }

  Design {
    profile: try Profile.through(points),
    pleats: try PleatCount.of(try pleats.to_int()),
    depth_mm: try DepthMm.of(try depth.to_int()),
    spread_mm: try SpreadMm.of(try spread.to_int()),
    outline: try Outline.from_name(outline),
    display: Display {
      color: try PaperColor.from_name(color),
      is_standing: try is_first(stance, "standing", "lying"),
      is_lit: try is_first(light, "lit", "unlit"),
    },
    size: try SizePercent.of(size),
  }
}

fn is_first(word: Str, first: Str, second: Str) -> Bool? {
  if word == first or word == second { word == first } else { none }
}
