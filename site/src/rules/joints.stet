// Where the pictures draw a linkage's joints, whether or not it jams.
import ./linkage { Linkage }
import ./motion { Pose, center, keeps_bend, pose_at, rod_end, tip_at }
import ./point { Point, are_apart_by }

// The link and the rocker end at the same place, unless the linkage jams.
pub data Joints { tip: Point, link_end: Point, rocker_end: Point, spoon: Point }

pub spec fn Joints.keep_lengths(self, linkage: Linkage) -> Bool {
  are_apart_by(center(linkage.crank_pivot), @tip, linkage.crank)
    and are_apart_by(@tip, @link_end, linkage.link)
    and are_apart_by(center(linkage.rocker_pivot), @rocker_end, linkage.rocker)
    and are_apart_by(@link_end, @spoon, linkage.handle)
}

// How far loose rods are turned, so that they don't hide one another.
const splay_degrees = 14.0

pub fn joints_at(linkage: Linkage, degrees: F64) -> Joints {
  claim result.keep_lengths(linkage)
  claim if linkage.turns_fully() {
    identical(result.link_end, result.rocker_end)
      and keeps_bend(linkage, result.tip, result.link_end)
  }

  // The pose that's drawn is the one that's judged.
  claim if linkage.turns_fully() {
    identical(
      Pose { tip: result.tip, elbow: result.link_end, spoon: result.spoon },
      pose_at(linkage, degrees),
    )
  }

  if not linkage.turns_fully() { return loose_joints(linkage) }
  pose = pose_at(linkage, degrees)
  Joints { tip: pose.tip, link_end: pose.elbow, rocker_end: pose.elbow, spoon: pose.spoon }
}

// A linkage that jams is drawn still, with its crank where the trouble is worst and its elbow
// unpinned.
fn loose_joints(linkage: Linkage) -> Joints {
  claim result.keep_lengths(linkage)

  pivot = center(linkage.rocker_pivot)
  crank_turn = if linkage.jam() == :too_far { 180.0 } else { 0.0 }
  tip = tip_at(linkage, center(linkage.crank_pivot).degrees_to(pivot) + crank_turn)
  toward = tip.degrees_to(pivot)
  splay = if linkage.bend == :right { splay_degrees } else { -splay_degrees }
  (link_degrees, rocker_degrees) = if linkage.jam() == :too_far {
    (toward + splay, toward + 180.0 - splay)
  } else if linkage.link > linkage.rocker {
    (toward + splay, toward)
  } else {
    (toward + 180.0 - splay, toward + 180.0 + splay)
  }

  link_end = rod_end(tip, link_degrees, linkage.link)
  Joints {
    tip,
    link_end,
    rocker_end: rod_end(pivot, rocker_degrees, linkage.rocker),
    spoon: rod_end(link_end, link_degrees, linkage.handle),
  }
}

pub proof fn a_jam_is_never_driven(linkage: Linkage, degrees: F64) {
  require not linkage.turns_fully()
  claim if joints_at(linkage, 0.0) returns at_rest {
    if joints_at(linkage, degrees) returns turned { identical(turned, at_rest) }
  }
}
