// How the board's centimeters map onto the screen.
import ../geometry/point { Point }

pub const width = 31.0
pub const height = 26.0

// The point under a pointer, on a board that's drawn `pixels` wide.
pub fn point_at(x: F64, y: F64, pixels: F64) -> Point {
  Point(x * width / pixels - width / 2.0, height / 2.0 - y * width / pixels)
}

pub fn percent_across(point: Point) -> F64 { (0.5 + point.x / width) * 100.0 }
pub fn percent_down(point: Point) -> F64 { (0.5 - point.y / height) * 100.0 }

// A polygon's corners for SVG, whose y points down.
pub fn svg_points(polygon: [Point]) -> Text {
  polygon.map(point => "{point.x.to_fixed(2)},{(-point.y).to_fixed(2)}").join(" ")
}
