// Writes points as SVG's path data, to a hundredth of a unit.
import vectors { Vec2 }

pub fn open(points: [Vec2<F64>]) -> Text {
  "M" + points.map(point => "{number(point.x)},{number(point.y)}").join(" ")
}

pub fn closed(points: [Vec2<F64>]) -> Text { open(points) + "Z" }

pub fn number(x: F64) -> Text { "{(x * 100.0).round() / 100.0 + 0.0}" }
