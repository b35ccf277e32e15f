// Where a linkage's joints are as its crank turns.
import ./linkage { Hole, Linkage }
import ./point { Point, heading }

// The crank stops only at whole degrees, which are counted clockwise from straight up.
pub type Angle = Int where 0 <= it < 360

pub data Pose { tip: Point, elbow: Point, spoon: Point }

pub fn nearest_angle(degrees: F64) -> Angle { degrees.round().to_int_clamped().floor_mod(360) }

pub fn center(hole: Hole) -> Point { Point { x: F64(hole.column), y: F64(hole.row) } }

pub fn tip_at(linkage: Linkage, degrees: F64) -> Point {
  center(linkage.crank_pivot).moved(heading(degrees), F64(linkage.crank))
}

// The link and the rocker could meet in two places. The linkage's bend chooses between them, and
// the last pose plays no part, so no way of turning the crank can make the elbow change sides.
pub fn pose_at(linkage: Linkage, degrees: F64) -> Pose {
  proved require linkage.turns_fully()

  (link, rocker) = (F64(linkage.link), F64(linkage.rocker))
  tip = tip_at(linkage, degrees)
  pivot = center(linkage.rocker_pivot)
  span = tip.distance(pivot)
  forward = tip.direction_to(pivot)

  along = (link * link - rocker * rocker + span * span) / (2.0 * span)
  aside = (link * link - along * along).sqrt()
  rightward = if linkage.bend == :right { aside } else { -aside }
  elbow = tip.moved(forward, along).moved(forward.turned_right(), rightward)
  Pose { tip, elbow, spoon: elbow.moved(tip.direction_to(elbow), F64(linkage.handle)) }
}

pub fn spoon_at(linkage: Linkage, angle: Int) -> Point {
  proved require linkage.turns_fully()

  pose_at(linkage, F64(angle)).spoon
}

// The spoon's place at each whole degree. A linkage that jams is never driven, so it has no path.
pub fn path(linkage: Linkage) -> List<Point> {
  if not linkage.turns_fully() { return [] }
  List.filled_by(360, angle => spoon_at(linkage, angle))
}
