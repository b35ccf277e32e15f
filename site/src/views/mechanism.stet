// A linkage's rods and joints.
import ../rules/linkage { Linkage, Pivot, Rod }
import ../rules/motion { center, pose_at, tip_at }
import ../rules/point { Point, heading }
import ./sketch { line_through }
import ./spoon { Spoon }

// The link and the rocker end at the same place, unless the linkage jams.
pub data Joints { tip: Point, link_end: Point, rocker_end: Point, spoon: Point }

// How far loose rods are turned, so that they don't hide one another.
const splay_degrees = 14.0

pub fn joints_at(linkage: Linkage, degrees: F64) -> Joints {
  if not linkage.turns_fully() { return loose_joints(linkage) }
  pose = pose_at(linkage, degrees)
  Joints { tip: pose.tip, link_end: pose.elbow, rocker_end: pose.elbow, spoon: pose.spoon }
}

// A linkage that jams is drawn still, with its crank where the trouble is worst and its elbow
// unpinned. Every rod keeps its length.
fn loose_joints(linkage: Linkage) -> Joints {
  pivot = center(linkage.rocker_pivot)
  crank_turn = if linkage.jam() == :too_far { 180.0 } else { 0.0 }
  tip = tip_at(linkage, center(linkage.crank_pivot).degrees_to(pivot) + crank_turn)
  toward = tip.degrees_to(pivot)
  splay = if linkage.bend == :right { splay_degrees } else { -splay_degrees }
  (link_degrees, rocker_degrees) = if linkage.jam() == :too_far {
    (toward + splay, toward + 180.0 - splay)
  } else if linkage.link > linkage.rocker {
    (toward + splay, toward)
  } else {
    (toward + 180.0 - splay, toward + 180.0 + splay)
  }

  link_end = tip.moved(heading(link_degrees), F64(linkage.link))
  Joints {
    tip,
    link_end,
    rocker_end: pivot.moved(heading(rocker_degrees), F64(linkage.rocker)),
    spoon: link_end.moved(heading(link_degrees), F64(linkage.handle)),
  }
}

pub view Mechanism(linkage: Linkage, degrees: F64, is_spoon_full: Bool = false) {
  joints = joints_at(linkage, degrees)
  hub = center(linkage.crank_pivot)

  <g class="mechanism">
    <circle class="orbit" cx={hub.x} cy={hub.y} r={linkage.crank}/>
    <Bar rod={:rocker} from={center(linkage.rocker_pivot)} to={joints.rocker_end}/>
    <Spoon elbow={joints.link_end} bowl={joints.spoon} is_full={is_spoon_full}/>
    for pivot in Pivot.all {
      hole = linkage.hole(pivot)
      <circle class="peg peg-{pivot.name}" cx={hole.column} cy={hole.row} r="0.52"/>
    }
    <Bar rod={:crank} from={hub} to={joints.tip}/>
    <Bar rod={:link} from={joints.tip} to={joints.link_end}/>
    for index, joint in [hub, center(linkage.rocker_pivot), joints.tip, joints.link_end] key index {
      <circle class="rivet" cx={joint.x} cy={joint.y} r="0.15"/>
    }
  </g>
}

view Bar(rod: Rod, from: Point, to: Point) {
  <path class="edge" d={line_through([from, to])}/>
  <path class="bar bar-{rod.name}" d={line_through([from, to])}/>
}

test "a rod is drawn at its own length, even in a linkage that jams" (linkage: Linkage, angle: u8) {
  joints = joints_at(linkage, F64(angle))
  expect center(linkage.crank_pivot).distance(joints.tip).is_near(F64(linkage.crank), 1e-9)
  expect joints.tip.distance(joints.link_end).is_near(F64(linkage.link), 1e-9)
  expect joints.link_end.distance(joints.spoon).is_near(F64(linkage.handle), 1e-9)
  expect center(linkage.rocker_pivot).distance(joints.rocker_end).is_near(F64(linkage.rocker), 1e-9)
}
