import ./dealer { deal }
import ./samples { level_linkage }

fn is_at(point: Point, x: F64, y: F64) -> Bool { point.distance(Point { x, y }) < 1e-9 }

expect nearest_angle(359.6) == 0 and nearest_angle(-1.2) == 359 and nearest_angle(44.4) == 44

test "the joints of a 3-4-5 triangle are where a ruler would put them" {
  linkage = level_linkage(ground: 4, crank: 1, link: 4, rocker: 5)
  pose = pose_at(linkage, 90.0)
  expect is_at(pose.tip, 1.0, 0.0) and is_at(pose.elbow, 1.0, 4.0) and is_at(pose.spoon, 1.0, 10.0)
  expect is_at(spoon_at(linkage.flipped(), 90), 1.0, -10.0)
  expect is_at(tip_at(linkage, 0.0), 0.0, -1.0)
}

// The proofs rest on this, and a running crank passes through fractions of a degree.
test "every heading is one hole long, and points where a clock's hand would" {
  for hundredths in -36_000..72_000 {
    degrees = F64(hundredths) / 100.0
    direction = heading(degrees)
    expect direction.is_direction()
    error = Point { x: 0.0, y: 0.0 }.degrees_to(direction) - degrees
    expect (error + 180.0).floor_mod(360.0).is_near(180.0, 1e-9)
  }

  expect is_at(heading(30.0), 0.5, -F64(0.75).sqrt()) and is_at(heading(270.0), -1.0, 0.0)
}

fn expect_rigid_turn(linkage: Linkage) {
  pivot = center(linkage.rocker_pivot)
  for angle in 0..360 {
    Pose { tip, elbow, spoon } = pose_at(linkage, F64(angle))
    expect center(linkage.crank_pivot).distance(tip).is_near(F64(linkage.crank), 1e-9)
    expect tip.distance(elbow).is_near(F64(linkage.link), 1e-9)
    expect pivot.distance(elbow).is_near(F64(linkage.rocker), 1e-9)
    expect elbow.distance(spoon).is_near(F64(linkage.handle), 1e-9)
    expect tip.distance(spoon).is_near(F64(linkage.link + linkage.handle), 1e-9)

    side = (pivot.x - tip.x) * (elbow.y - tip.y) - (pivot.y - tip.y) * (elbow.x - tip.x)
    expect if linkage.bend == :right { side > 0.01 } else { side < -0.01 }
  }
}

test "no rod stretches, and the elbow keeps to its side" (linkage: Linkage) {
  if linkage.turns_fully() { expect_rigid_turn(linkage) } else { expect path(linkage) == [] }
}

test "every hat on the rack turns rigidly and without a jump, before and after its repair" {
  dealt = deal(each(1..=20)).hat
  for linkage in [dealt.linkage, dealt.linkage.with_pivot(dealt.repair.pivot, dealt.repair.hole)] {
    expect_rigid_turn(linkage)
    for angle in 0..360 {
      expect spoon_at(linkage, angle).distance(spoon_at(linkage, angle + 1)) < 0.5
    }
  }
}

// The slow way to find a jam is to turn the crank a little at a time, and measure.
test "the exact test for a jam agrees with turning the crank" (linkage: Linkage) {
  pivot = center(linkage.rocker_pivot)
  start = center(linkage.crank_pivot).degrees_to(pivot)
  spans = List.filled_by(72, step => tip_at(linkage, start + 5.0 * F64(step)).distance(pivot))
  is_too_far = spans.any(span => span > F64(linkage.link + linkage.rocker) - 1e-9)
  is_too_near = spans.any(span => span < F64((linkage.link - linkage.rocker).abs()) + 1e-9)
  expect (linkage.jam() == :too_far) == is_too_far
  expect linkage.turns_fully() == not (is_too_far or is_too_near)
}
