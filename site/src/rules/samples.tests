import ./linkage { Column, Hole, Length, Linkage }

// A linkage whose pivots are level with each other, so that it's easy to work out by hand.
pub fn level_linkage(ground: Column, crank: Length, link: Length, rocker: Length) -> Linkage {
  Linkage {
    crank_pivot: Hole { column: 0, row: 0 },
    rocker_pivot: Hole { column: ground, row: 0 },
    crank,
    link,
    rocker,
    handle: 6,
    bend: :right,
  }
}
