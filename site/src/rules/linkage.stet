// A four-bar linkage, described entirely in whole numbers. The unit is the space between two holes.
//
//   crank pivot ──crank── tip ──link── elbow ──handle── spoon
//                                        │
//                rocker pivot ──rocker───┘
//
// The spoon's handle is lashed to the link, so the two always make one straight line.
import json { Json }

part proofs/linkage

pub const last_column = 10
pub const last_row = 5
pub const longest_rod = 12

pub type Column = Int where 0 <= it <= last_column
pub type Row = Int where 0 <= it <= last_row
pub type Length = Int where 1 <= it <= longest_rod

pub data Hole { column: Column, row: Row }

pub type Pivot = crank | rocker
pub type Rod = crank | link | rocker | handle

// The side that the elbow is on, for someone at the crank's tip who faces the rocker pivot.
pub type Bend = left | right

pub data Linkage {
  crank_pivot: Hole,
  rocker_pivot: Hole,
  crank: Length,
  link: Length,
  rocker: Length,
  handle: Length,
  bend: Bend,
}

Linkage is Json
Pivot is Json
Rod is Json

// Somewhere in the turn, the crank's tip gets too far from the rocker pivot, or too near to it, for
// the link and the rocker to meet at an angle.
pub type Jam = too_far | too_near

pub fn all_holes() -> List<Hole> {
  claim every hole: Hole { result.has(hole) }

  width = last_column + 1
  holes = List.filled_by(width * (last_row + 1), at => Hole { column: at % width, row: at / width })
  prove every hole: Hole { holes[hole.row * width + hole.column] == hole }
  holes
}

pub fn Linkage.hole(self, pivot: Pivot) -> Hole {
  match pivot {
    :crank => @crank_pivot
    :rocker => @rocker_pivot
  }
}

pub fn Linkage.with_pivot(self, pivot: Pivot, hole: Hole) -> Linkage {
  match pivot {
    :crank => Linkage { ..self, crank_pivot: hole }
    :rocker => Linkage { ..self, rocker_pivot: hole }
  }
}

pub fn Linkage.length(self, rod: Rod) -> Length {
  match rod {
    :crank => @crank
    :link => @link
    :rocker => @rocker
    :handle => @handle
  }
}

pub fn Linkage.with_length(self, rod: Rod, length: Length) -> Linkage {
  match rod {
    :crank => Linkage { ..self, crank: length }
    :link => Linkage { ..self, link: length }
    :rocker => Linkage { ..self, rocker: length }
    :handle => Linkage { ..self, handle: length }
  }
}

pub fn Linkage.flipped(self) -> Linkage {
  Linkage { ..self, bend: if @bend == :left { :right } else { :left } }
}

// The square of the distance between the two pivots.
pub fn Linkage.ground_squared(self) -> Int {
  claim result
    == square(@rocker_pivot.column - @crank_pivot.column)
      + square(@rocker_pivot.row - @crank_pivot.row)

  across: Int = @rocker_pivot.column - @crank_pivot.column
  down: Int = @rocker_pivot.row - @crank_pivot.row
  across * across + down * down
}

// The tip is farthest from the rocker pivot when it points straight away from it, at the distance
// between the pivots plus the crank. This says that the link and the rocker together are longer.
pub spec fn Linkage.always_reaches(self) -> Bool {
  longest_ground = @link + @rocker - @crank
  longest_ground > 0 and @ground_squared() < square(longest_ground)
}

// It's nearest when it points straight at it, and either falls short of it or goes past. This says
// that the link and the rocker differ by less than what's left.
pub spec fn Linkage.never_folds(self) -> Bool {
  difference = (@link - @rocker).abs()
  @ground_squared() > square(@crank + difference)
    or (@crank > difference and @ground_squared() < square(@crank - difference))
}

// Lying exactly flat counts as a jam, because the elbow could then come out on either side.
pub fn Linkage.jam(self) -> Jam? {
  claim (result == :too_far) == not @always_reaches()
  claim (result is none) == (@always_reaches() and @never_folds())

  // The squared distance from the tip to the rocker pivot swings to each side of `middle`. The size
  // of that swing is a square root, so squares are compared, and nothing is rounded.
  middle = @ground_squared() + @crank * @crank
  swing_squared = 4 * @crank * @crank * @ground_squared()
  room_to_open = (@link + @rocker) * (@link + @rocker) - middle
  room_to_fold = middle - (@link - @rocker) * (@link - @rocker)

  proof {
    room_has_factors(@link + @rocker, @crank, @ground_squared())
    room_has_factors((@link - @rocker).abs(), @crank, @ground_squared())
    prove room_to_fold == middle - square((@link - @rocker).abs())
    prove (room_to_fold > 0 and room_to_fold * room_to_fold > swing_squared) == @never_folds()
  }

  if room_to_open <= 0 or room_to_open * room_to_open <= swing_squared { return :too_far }
  if room_to_fold <= 0 or room_to_fold * room_to_fold <= swing_squared { return :too_near }
  none
}

pub fn Linkage.turns_fully(self) -> Bool { @jam() is none }

spec fn square(n: Int) -> Int { n * n }
