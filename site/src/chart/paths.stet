// Turns points into the text of SVG paths and transforms.
import ../rules/geometry { Point }

pub fn line(points: [Point]) -> Text {
  if points.is_empty() { return "" }
  "M" + points.map(point => "{point.x.round_to(1)} {point.y.round_to(1)}").join("L")
}

pub fn outline(points: [Point]) -> Text {
  if points.is_empty() { "" } else { line(points) + "Z" }
}

pub fn moved_to(at: Point) -> Text { "translate({at.x.round_to(1)} {at.y.round_to(1)})" }

expect line([Point { x: 1.26, y: 2.5 }, Point { x: 3.5, y: 4.04 }]) == "M1.3 2.5L3.5 4"
expect outline([]) == ""
