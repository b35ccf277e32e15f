// Why the test for jams is exact, and how much room it leaves.
part of linkage

// `jam` compares squares, where `always_reaches` and `never_folds` compare the distance between the
// pivots. The two agree because the difference of those squares has these factors.
proof fn room_has_factors(span: Int, crank: Int, ground_squared: Int) {
  require 0 <= span <= 24 and 1 <= crank <= 12 and 0 <= ground_squared <= 125

  spec room = span * span - (ground_squared + crank * crank)
  spec swing_squared = 4 * crank * crank * ground_squared
  spec (near, far) = (square(span - crank), square(span + crank))
  claim (room > 0 and room * room > swing_squared) == (span > crank and ground_squared < near)
  claim (room < 0 and room * room > swing_squared)
    == (ground_squared > far or (span < crank and ground_squared < near))

  prove room * room - swing_squared == (near - ground_squared) * (far - ground_squared)
}

// What the test for jams guarantees, for the proofs about where the joints are.
pub proof fn turning_leaves_room(linkage: Linkage) {
  require linkage.turns_fully()

  spec across = linkage.rocker_pivot.column - linkage.crank_pivot.column
  spec down = linkage.rocker_pivot.row - linkage.crank_pivot.row
  spec ground_squared = linkage.ground_squared()
  spec middle = ground_squared + linkage.crank * linkage.crank
  spec room_to_open = (linkage.link + linkage.rocker) * (linkage.link + linkage.rocker) - middle
  spec room_to_fold = middle - (linkage.link - linkage.rocker) * (linkage.link - linkage.rocker)
  spec swing_squared = 4 * linkage.crank * linkage.crank * ground_squared
  claim ground_squared == across * across + down * down
  claim 1 <= room_to_open <= 600 and room_to_open * room_to_open > swing_squared
  claim 1 <= room_to_fold <= 600 and room_to_fold * room_to_fold > swing_squared
}
