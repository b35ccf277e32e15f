// A place or a direction, measured in holes. As in SVG, y grows downward.
pub data Point { x: F64, y: F64 }

// Whether this is one hole from the origin, give or take its rounding.
pub fn Point.is_direction(self) -> Bool {
  @is_within(1.001) and (@x * @x + @y * @y - 1.0).abs() <= 1e-14
}

pub fn Point.is_within(self, limit: F64) -> Bool { @x.abs() <= limit and @y.abs() <= limit }

pub type Direction = Point where it.is_direction()

// The direction of a clock's hand that has turned this far from twelve o'clock. The prover can't
// follow a sine or a cosine, so the result is checked on every call.
pub fn heading(degrees: F64) -> Direction {
  Point { x: degrees.to_radians().sin(), y: -degrees.to_radians().cos() }
}

pub fn Point.minus(self, other: Point) -> Point { Point { x: @x - other.x, y: @y - other.y } }

pub fn Point.moved(self, direction: Point, distance: F64) -> Point {
  Point { x: @x + direction.x * distance, y: @y + direction.y * distance }
}

// The point that's this share of the way to the other.
pub fn Point.toward(self, other: Point, share: F64) -> Point {
  Point { x: @x + (other.x - @x) * share, y: @y + (other.y - @y) * share }
}

pub fn Point.distance(self, other: Point) -> F64 {
  (across, down) = (other.x - @x, other.y - @y)
  (across * across + down * down).sqrt()
}

// How near this point is to the straight line that runs between the other two.
pub fn Point.distance_to_line(self, from: Point, to: Point) -> F64 {
  claim if @is_within(61.0) and from.is_within(61.0) and to.is_within(61.0) {
    result <= from.distance(self)
  }

  // No place on the line is made out to be nearer than it is.
  claim if @is_within(61.0) and from.is_within(61.0) and to.is_within(61.0) {
    result >= from.distance(self) or any part: F64 {
      0.0 <= part <= 1.0 and result >= from.toward(to, part).distance(self)
    }
  }

  (line, offset) = (to.minus(from), @minus(from))
  ahead = offset.x * line.x + offset.y * line.y
  if ahead <= 0.0 { return from.distance(self) }
  share = min(1.0, ahead / (line.x * line.x + line.y * line.y))
  min(from.distance(self), from.toward(to, share).distance(self))
}

// A point has no direction to itself, so that's taken to be straight down.
pub fn Point.direction_to(self, other: Point) -> Point {
  distance = @distance(other)
  if distance == 0.0 { return Point { x: 0.0, y: 1.0 } }
  Point { x: (other.x - @x) / distance, y: (other.y - @y) / distance }
}

// The inverse of `heading`.
pub fn Point.degrees_to(self, other: Point) -> F64 {
  (other.x - @x).atan2(@y - other.y).to_degrees().floor_mod(360.0)
}

// This direction after a quarter turn clockwise.
pub fn Point.turned_right(self) -> Point { Point { x: -@y, y: @x } }

// The words below are for claims. They call none of the code above, so they can't share its slips.
pub spec fn squared_distance(a: Point, b: Point) -> F64 {
  (b.x - a.x) * (b.x - a.x) + (b.y - a.y) * (b.y - a.y)
}

// The length is right to within a millionth of a hole.
pub spec fn are_apart_by(a: Point, b: Point, length: Int) -> Bool {
  (squared_distance(a, b) - F64(length) * F64(length)).abs() <= 1e-6
}

// This is positive if `spot` is to the right of someone at `from` who faces `to`.
pub spec fn rightness(spot: Point, from: Point, to: Point) -> F64 {
  (to.x - from.x) * (spot.y - from.y) - (to.y - from.y) * (spot.x - from.x)
}
