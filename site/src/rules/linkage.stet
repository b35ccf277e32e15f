// A four-bar linkage, described entirely in whole numbers. The unit is the space between two holes.
//
//   crank pivot ──crank── tip ──link── elbow ──handle── spoon
//                                        │
//                rocker pivot ──rocker───┘
//
// The spoon's handle is lashed to the link, so the two always make one straight line.
import json { Json }

pub const last_column = 10
pub const last_row = 5
pub const longest_rod = 12

pub type Column = Int where 0 <= it <= last_column
pub type Row = Int where 0 <= it <= last_row
pub type Length = Int where 1 <= it <= longest_rod

pub data Hole { column: Column, row: Row }

pub type Pivot = crank | rocker
pub type Rod = crank | link | rocker | handle

// The side that the elbow is on, for someone at the crank's tip who faces the rocker pivot.
pub type Bend = left | right

pub data Linkage {
  crank_pivot: Hole,
  rocker_pivot: Hole,
  crank: Length,
  link: Length,
  rocker: Length,
  handle: Length,
  bend: Bend,
}

Linkage is Json
Pivot is Json
Rod is Json

// Somewhere in the turn, the crank's tip gets too far from the rocker pivot, or too near to it, for
// the link and the rocker to meet at an angle.
pub type Jam = too_far | too_near

pub fn all_holes() -> List<Hole> {
  claim every hole: Hole { result.has(hole) }

  width = last_column + 1
  holes = List.filled_by(width * (last_row + 1), at => Hole { column: at % width, row: at / width })
  prove every hole: Hole { holes[hole.row * width + hole.column] == hole }
  holes
}

pub fn Linkage.hole(self, pivot: Pivot) -> Hole {
  match pivot {
    :crank => @crank_pivot
    :rocker => @rocker_pivot
  }
}

pub fn Linkage.with_pivot(self, pivot: Pivot, hole: Hole) -> Linkage {
  match pivot {
    :crank => Linkage { ..self, crank_pivot: hole }
    :rocker => Linkage { ..self, rocker_pivot: hole }
  }
}

pub fn Linkage.length(self, rod: Rod) -> Length {
  match rod {
    :crank => @crank
    :link => @link
    :rocker => @rocker
    :handle => @handle
  }
}

pub fn Linkage.with_length(self, rod: Rod, length: Length) -> Linkage {
  match rod {
    :crank => Linkage { ..self, crank: length }
    :link => Linkage { ..self, link: length }
    :rocker => Linkage { ..self, rocker: length }
    :handle => Linkage { ..self, handle: length }
  }
}

pub fn Linkage.flipped(self) -> Linkage {
  Linkage { ..self, bend: if @bend == :left { :right } else { :left } }
}

// The square of the distance between the two pivots.
pub fn Linkage.ground_squared(self) -> Int {
  claim result
    == square(@rocker_pivot.column - @crank_pivot.column)
      + square(@rocker_pivot.row - @crank_pivot.row)

  across: Int = @rocker_pivot.column - @crank_pivot.column
  down: Int = @rocker_pivot.row - @crank_pivot.row
  across * across + down * down
}

// The tip is farthest from the rocker pivot when it points straight away from it, at the distance
// between the pivots plus the crank. This says that the link and the rocker together are longer.
pub spec fn Linkage.always_reaches(self) -> Bool {
  longest_ground = @link + @rocker - @crank
  longest_ground > 0 and @ground_squared() < square(longest_ground)
}

// It's nearest when it points straight at it, and either falls short of it or goes past. This says
// that the link and the rocker differ by less than what's left.
pub spec fn Linkage.never_folds(self) -> Bool {
  difference = (@link - @rocker).abs()
  @ground_squared() > square(@crank + difference)
    or (@crank > difference and @ground_squared() < square(@crank - difference))
}

// Lying exactly flat counts as a jam, because the elbow could then come out on either side.
pub fn Linkage.jam(self) -> Jam? {
  claim (result == :too_far) == not @always_reaches()
  claim (result is none) == (@always_reaches() and @never_folds())

  // The squared distance from the tip to the rocker pivot swings to each side of `middle`. The size
  // of that swing is a square root, so squares are compared, and nothing is rounded.
  middle = @ground_squared() + @crank * @crank
  swing_squared = 4 * @crank * @crank * @ground_squared()
  room_to_open = (@link + @rocker) * (@link + @rocker) - middle
  room_to_fold = middle - (@link - @rocker) * (@link - @rocker)

  proof {
    room_has_factors(@link + @rocker, @crank, @ground_squared())
    room_has_factors((@link - @rocker).abs(), @crank, @ground_squared())
    prove room_to_fold == middle - square((@link - @rocker).abs())
    prove (room_to_fold > 0 and room_to_fold * room_to_fold > swing_squared) == @never_folds()
  }

  if room_to_open <= 0 or room_to_open * room_to_open <= swing_squared { return :too_far }
  if room_to_fold <= 0 or room_to_fold * room_to_fold <= swing_squared { return :too_near }
  none
}

pub fn Linkage.turns_fully(self) -> Bool { @jam() is none }

// What the test for jams guarantees, for the proofs about where the joints are.
pub proof fn turning_leaves_room(linkage: Linkage) {
  require linkage.turns_fully()

  spec across = linkage.rocker_pivot.column - linkage.crank_pivot.column
  spec down = linkage.rocker_pivot.row - linkage.crank_pivot.row
  spec ground_squared = linkage.ground_squared()
  spec middle = ground_squared + linkage.crank * linkage.crank
  spec room_to_open = (linkage.link + linkage.rocker) * (linkage.link + linkage.rocker) - middle
  spec room_to_fold = middle - (linkage.link - linkage.rocker) * (linkage.link - linkage.rocker)
  spec swing_squared = 4 * linkage.crank * linkage.crank * ground_squared
  claim ground_squared == across * across + down * down
  claim 1 <= room_to_open <= 600 and room_to_open * room_to_open > swing_squared
  claim 1 <= room_to_fold <= 600 and room_to_fold * room_to_fold > swing_squared
}

// Wherever the crank points, the link and the rocker make a real triangle with the line from the
// tip to the rocker pivot. So they needn't stretch to meet, and never pass through the flat
// position from which they could flip. The tip is at (x, y) / scale from its pivot, which covers
// points all around the circle, as close together as you like.
pub proof fn elbow_never_flattens(linkage: Linkage, x: Int, y: Int, scale: Int) {
  require linkage.turns_fully() and scale > 0
  require x * x + y * y == square(linkage.crank * scale)

  spec across = linkage.rocker_pivot.column - linkage.crank_pivot.column
  spec down = linkage.rocker_pivot.row - linkage.crank_pivot.row
  spec span_squared = square(across * scale - x) + square(down * scale - y)
  claim span_squared < square((linkage.link + linkage.rocker) * scale)
  claim span_squared > square((linkage.link - linkage.rocker) * scale)

  spec middle = linkage.ground_squared() + square(linkage.crank)
  spec room_to_open = square(linkage.link + linkage.rocker) - middle
  spec room_to_fold = middle - square(linkage.link - linkage.rocker)

  // This is the law of cosines. Only its last term changes as the crank turns.
  prove span_squared == middle * square(scale) - 2 * (across * x + down * y) * scale

  // The test for jams has left room for that term to swing both ways.
  prove square(room_to_open) > 4 * square(linkage.crank) * linkage.ground_squared()
  prove square(room_to_fold) > 4 * square(linkage.crank) * linkage.ground_squared()
  prove linkage.ground_squared() == square(across) + square(down)
  swing_fits(room_to_open, linkage.crank, across, down, x, y, scale)
  swing_fits(room_to_fold, linkage.crank, across, down, x, y, scale)
}

proof fn swing_fits(room: Int, crank: Int, across: Int, down: Int, x: Int, y: Int, scale: Int) {
  require room > 0 and scale > 0 and x * x + y * y == square(crank * scale)
  require square(room) > 4 * square(crank) * (square(across) + square(down))

  spec swing = 2 * (across * x + down * y)
  claim -room * square(scale) < swing * scale < room * square(scale)

  // This is Lagrange's identity, from which the Cauchy-Schwarz inequality follows.
  spec ground_squared = square(across) + square(down)
  prove square(swing) + 4 * square(across * y - down * x) == 4 * ground_squared * (x * x + y * y)
  prove square(swing) <= 4 * square(crank) * ground_squared * square(scale)
  scaling_keeps_order(4 * square(crank) * ground_squared, square(room), square(scale))
  smaller_square_is_nearer_zero(swing, room * scale)
}

// `jam` compares squares, where `always_reaches` and `never_folds` compare the distance between the
// pivots. The two agree because the difference of those squares has these factors.
proof fn room_has_factors(span: Int, crank: Int, ground_squared: Int) {
  require 0 <= span <= 24 and 1 <= crank <= 12 and 0 <= ground_squared <= 125

  spec room = span * span - (ground_squared + crank * crank)
  spec swing_squared = 4 * crank * crank * ground_squared
  spec (near, far) = (square(span - crank), square(span + crank))
  claim (room > 0 and room * room > swing_squared) == (span > crank and ground_squared < near)
  claim (room < 0 and room * room > swing_squared)
    == (ground_squared > far or (span < crank and ground_squared < near))

  prove room * room - swing_squared == (near - ground_squared) * (far - ground_squared)
}

proof fn scaling_keeps_order(low: Int, high: Int, scale: Int) {
  require low < high and scale > 0
  claim low * scale < high * scale
}

proof fn smaller_square_is_nearer_zero(n: Int, limit: Int) {
  require limit > 0 and square(n) < square(limit)
  claim -limit < n < limit
}

spec fn square(n: Int) -> Int { n * n }
