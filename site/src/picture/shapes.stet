// Turns points into the text that SVG wants.
import ../rules/geometry { Vector }

pub fn pair(point: Vector) -> Text { "{point.x.to_fixed(1)} {point.y.to_fixed(1)}" }
pub fn line_through(points: [Vector]) -> Text { "M" + points.map(pair).join("L") }
pub fn placed(point: Vector) -> Text { "translate({pair(point)})" }
pub fn turned(heading: F64) -> Text { "rotate({heading.to_degrees().to_fixed(1)})" }
