// A linkage's rods and joints.
import ../rules/joints { joints_at }
import ../rules/linkage { Linkage, Pivot, Rod }
import ../rules/motion { center }
import ../rules/point { Point }
import ./sketch { line_through }
import ./spoon { Spoon }

pub view Mechanism(linkage: Linkage, degrees: F64, is_spoon_full: Bool = false) {
  joints = joints_at(linkage, degrees)
  hub = center(linkage.crank_pivot)

  <g class="mechanism">
    <circle class="orbit" cx={hub.x} cy={hub.y} r={linkage.crank}/>
    <Bar rod={:rocker} from={center(linkage.rocker_pivot)} to={joints.rocker_end}/>
    <Spoon elbow={joints.link_end} bowl={joints.spoon} is_full={is_spoon_full}/>
    for pivot in Pivot.all {
      hole = linkage.hole(pivot)
      <circle class="peg peg-{pivot.name}" cx={hole.column} cy={hole.row} r="0.52"/>
    }
    <Bar rod={:crank} from={hub} to={joints.tip}/>
    <Bar rod={:link} from={joints.tip} to={joints.link_end}/>
    for index, joint in [hub, center(linkage.rocker_pivot), joints.tip, joints.link_end] key index {
      <circle class="rivet" cx={joint.x} cy={joint.y} r="0.15"/>
    }
  </g>
}

view Bar(rod: Rod, from: Point, to: Point) {
  <path class="edge" d={line_through([from, to])}/>
  <path class="bar bar-{rod.name}" d={line_through([from, to])}/>
}
