import ./samples { every_shape }

test "a rod is drawn at its own length, even in a linkage that jams" (linkage: Linkage, angle: u8) {
  joints = joints_at(linkage, F64(angle))
  expect center(linkage.crank_pivot).distance(joints.tip).is_near(F64(linkage.crank), 1e-9)
  expect joints.tip.distance(joints.link_end).is_near(F64(linkage.link), 1e-9)
  expect joints.link_end.distance(joints.spoon).is_near(F64(linkage.handle), 1e-9)
  expect center(linkage.rocker_pivot).distance(joints.rocker_end).is_near(F64(linkage.rocker), 1e-9)
}

// The ends are nearest, at 0.06, when a link and a rocker of 1 would lie exactly flat.
test "the elbow is drawn unpinned exactly when the linkage jams" {
  for linkage in every_shape() {
    joints = joints_at(linkage, 0.0)
    apart = joints.link_end.distance(joints.rocker_end)
    expect if linkage.turns_fully() { apart == 0.0 } else { apart > 0.05 }
  }
}
