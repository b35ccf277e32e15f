// The frame that both pictures share, so that a spot in one is the same spot in the other.
import ../rules/point { Point }

const left = -5.0
const top = -4.5
const width = 20.0
const height = 24.5

pub const view_box = "{left} {top} {width} {height}"

// Where the pointer is, for an event that a picture's <svg> has heard.
pub fn pointer_place(event: PointerEvent) -> Point {
  scale = width / event.width
  Point { x: left + event.x * scale, y: top + event.y * scale }
}

pub fn coordinates(spot: Point) -> Text { "{spot.x.to_fixed(2)} {spot.y.to_fixed(2)}" }

pub fn translate(spot: Point) -> Text { "translate({coordinates(spot)})" }

// An SVG path that joins the spots with straight lines.
pub fn line_through(spots: [Point]) -> Text {
  if spots.is_empty() { return "" }
  "M" + spots.map(coordinates).join("L")
}

pub fn loop_through(spots: [Point]) -> Text {
  if spots.is_empty() { "" } else { line_through(spots) + "Z" }
}
