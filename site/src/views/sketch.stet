// The frame that the hat's, the pegboard's and the draft's pictures share, so that a spot in one is
// the same spot in the others.
import page { Rect }
import ../rules/point { Point }

pub const left = -5.0
pub const top = -4.5
pub const width = 20.0
pub const height = 24.5

pub const view_box = "{left} {top} {width} {height}"

pub fn is_in_picture(spot: Point) -> Bool {
  left <= spot.x <= left + width and top <= spot.y <= top + height
}

test "the picture ends at its four edges" {
  for (x, y) in [(-5.0, -4.5), (15.0, 20.0)] { expect is_in_picture(Point { x, y }) }
  for (x, y) in [(-5.01, 0.0), (15.01, 0.0), (0.0, -4.51), (0.0, 20.01)] {
    expect not is_in_picture(Point { x, y })
  }
}

// Where the pointer is, for an event that a picture's <svg> has heard.
pub fn pointer_place(event: PointerEvent) -> Point { from_pixels(event.x, event.y, event.width) }

// The same, for an event that something inside the picture has heard.
pub fn place_in(picture: Rect, event: PointerEvent) -> Point {
  from_pixels(event.client_x - picture.x, event.client_y - picture.y, picture.width)
}

fn from_pixels(x: F64, y: F64, picture_width: F64) -> Point {
  scale = width / picture_width
  Point { x: left + x * scale, y: top + y * scale }
}

pub fn coordinates(spot: Point) -> Text { "{spot.x.to_fixed(2)} {spot.y.to_fixed(2)}" }

pub fn translate(spot: Point) -> Text { "translate({coordinates(spot)})" }

// An SVG path that joins the spots with straight lines.
pub fn line_through(spots: [Point]) -> Text {
  if spots.is_empty() { return "" }
  "M" + spots.map(coordinates).join("L")
}

pub fn loop_through(spots: [Point]) -> Text {
  if spots.is_empty() { "" } else { line_through(spots) + "Z" }
}
