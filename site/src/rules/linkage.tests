import ./samples { level_linkage }

expect level_linkage(ground: 4, crank: 1, link: 4, rocker: 5).turns_fully()

// The tip gets 8 from the rocker pivot. Rods of 7 fall short, and rods of 8 lie flat.
expect level_linkage(ground: 6, crank: 2, link: 3, rocker: 4).jam() == :too_far
expect level_linkage(ground: 6, crank: 2, link: 4, rocker: 4).jam() == :too_far
expect level_linkage(ground: 6, crank: 2, link: 5, rocker: 4).jam() is none

// The tip comes within 4 of the rocker pivot, so the rods have to differ by less than that.
expect level_linkage(ground: 6, crank: 2, link: 9, rocker: 4).jam() == :too_near
expect level_linkage(ground: 6, crank: 2, link: 4, rocker: 8).jam() == :too_near
expect level_linkage(ground: 6, crank: 2, link: 7, rocker: 4).jam() is none

// A tip that passes right over the rocker pivot would leave the elbow free to swing.
expect level_linkage(ground: 2, crank: 2, link: 5, rocker: 5).jam() == :too_near

// Two pivots can share a hole, and then the whole triangle goes round.
expect level_linkage(ground: 0, crank: 3, link: 4, rocker: 5).turns_fully()

expect Set.of(all_holes()).size == 66

test "changing one rod leaves the others" (linkage: Linkage, rod: Rod, length: Length) {
  changed = linkage.with_length(rod, length)
  for other in Rod.all {
    expect changed.length(other) == if other == rod { length } else { linkage.length(other) }
  }
}
