import ./samples { level_linkage }

const original = level_linkage(ground: 4, crank: 1, link: 4, rocker: 5)

expect gap(Point { x: 1.0, y: 1.0 }, Point { x: 1.3, y: 0.6 }) == 50
expect gap(Point { x: 0.0, y: 0.0 }, Point { x: 0.0, y: 0.106 }) == 11

expect compare(original, original) == :matched
expect compare(original.flipped(), original) is :strayed(_)
expect compare(original.with_length(:rocker, 1), original) == :jammed

test "a handle that's one too long is a whole hole out, all the way round" {
  longer = original.with_length(:handle, 7)
  expect gap_at(longer, original, each(0, 90, 217)) == 100
  expect compare(longer, original) is :strayed(_)
}

test "agreeing at one angle isn't a match" {
  // This has the same tip, elbow and spoon at 90 degrees, but a longer crank.
  shifted = level_linkage(ground: 5, crank: 1, link: 4, rocker: 5)
    .with_pivot(:crank, linkage.Hole { column: 1, row: 0 })
  impostor = level_linkage(ground: 5, crank: 2, link: 4, rocker: 5)
  expect gap_at(impostor, shifted, 90) == 0
  expect compare(impostor, shifted) is :strayed(_)
}

test "different rods match if their spoons move alike" {
  // With both pivots in one hole, each of these has its link at 60 degrees to its crank, and its
  // spoon 12 from the tip.
  short = level_linkage(ground: 0, crank: 8, link: 3, rocker: 7).with_length(:handle, 9)
  long = level_linkage(ground: 0, crank: 8, link: 5, rocker: 7).with_length(:handle, 7)
  expect compare(short, long) == :matched
}
