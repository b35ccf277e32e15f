// Where a linkage's joints are as its crank turns.
import ./linkage { Hole, Length, Linkage, turning_leaves_room }
import ./point { Point, are_apart_by, heading, rightness, squared_distance }

part proofs/motion

// The crank stops only at whole degrees, which are counted clockwise from straight up.
pub type Angle = Int where 0 <= it < 360

pub data Pose { tip: Point, elbow: Point, spoon: Point }

pub fn nearest_angle(degrees: F64) -> Angle { degrees.round().to_int_clamped().floor_mod(360) }

pub fn center(hole: Hole) -> Point { Point { x: F64(hole.column), y: F64(hole.row) } }

// The far end of a rod that starts here, and points this way.
pub fn rod_end(start: Point, degrees: F64, length: Length) -> Point {
  proved require start.is_within(40.0)
  claim if start.is_within(10.0) { result.is_within(23.0) }
  claim if start.is_within(23.0) { result.is_within(40.0) }
  claim (squared_distance(start, result) - F64(length) * F64(length)).abs() <= 1e-11

  direction = heading(degrees)
  proof moving_measures(start, direction, F64(length))
  start.moved(direction, F64(length))
}

pub fn tip_at(linkage: Linkage, degrees: F64) -> Point {
  claim result.is_within(23.0)
  claim (
    squared_distance(center(linkage.crank_pivot), result) - F64(linkage.crank) * F64(linkage.crank)
  ).abs() <= 1e-11

  rod_end(center(linkage.crank_pivot), degrees, linkage.crank)
}

// No rod is stretched, and the handle goes straight on from the link.
pub spec fn Pose.is_rigid(self, linkage: Linkage) -> Bool {
  are_apart_by(center(linkage.crank_pivot), @tip, linkage.crank)
    and are_apart_by(@tip, @elbow, linkage.link)
    and are_apart_by(center(linkage.rocker_pivot), @elbow, linkage.rocker)
    and are_apart_by(@elbow, @spoon, linkage.handle)
    and are_apart_by(@tip, @spoon, linkage.link + linkage.handle)
}

// The elbow is on the side that the linkage says, and clear of the line that it would flip across.
pub spec fn keeps_bend(linkage: Linkage, tip: Point, elbow: Point) -> Bool {
  side = rightness(elbow, tip, center(linkage.rocker_pivot))
  if linkage.bend == :right { side > 1e-7 } else { side < -1e-7 }
}

pub fn pose_at(linkage: Linkage, degrees: F64) -> Pose {
  proved require linkage.turns_fully()
  claim result.is_rigid(linkage)
  claim keeps_bend(linkage, result.tip, result.elbow)
  claim result.spoon.is_within(61.0)  // So it's never a NaN, from which no gap could be measured.

  tip = tip_at(linkage, degrees)
  proof rounded_tip_leaves_room(linkage, tip)
  elbow = elbow_for(linkage, tip)
  proof spoon_measures(tip, elbow, F64(linkage.link), F64(linkage.handle))
  Pose { tip, elbow, spoon: elbow.moved(tip.direction_to(elbow), F64(linkage.handle)) }
}

// The link and the rocker could meet in two places. The linkage's bend chooses between them, and
// the last pose plays no part, so no way of turning the crank can make the elbow change sides.
fn elbow_for(linkage: Linkage, tip: Point) -> Point {
  proved require tip.is_within(23.0)
  proved require is_triangle(
    F64(linkage.link),
    F64(linkage.rocker),
    tip.distance(center(linkage.rocker_pivot)),
  )
  claim result.is_within(48.0) and keeps_bend(linkage, tip, result)
  claim (squared_distance(tip, result) - F64(linkage.link) * F64(linkage.link)).abs() <= 2e-9
  claim are_apart_by(center(linkage.rocker_pivot), result, linkage.rocker)

  (link, rocker) = (F64(linkage.link), F64(linkage.rocker))
  pivot = center(linkage.rocker_pivot)
  span = tip.distance(pivot)
  forward = tip.direction_to(pivot)

  along = (link * link - rocker * rocker + span * span) / (2.0 * span)
  aside = (link * link - along * along).sqrt()
  rightward = if linkage.bend == :right { aside } else { -aside }
  proof {
    either_side_is_an_apex(link, rocker, span)
    direction_leads_there(tip, pivot)
    elbow_measures(tip, pivot, forward, link, rocker, span, along, rightward)
  }

  tip.moved(forward, along).moved(forward.turned_right(), rightward)
}

pub fn spoon_at(linkage: Linkage, angle: Int) -> Point {
  proved require linkage.turns_fully()
  claim identical(result, pose_at(linkage, F64(angle)).spoon) and result.is_within(61.0)

  pose_at(linkage, F64(angle)).spoon
}

// The spoon's place at each whole degree. A linkage that jams is never driven, so it has no path.
pub fn path(linkage: Linkage) -> List<Point> {
  claim result.size == if linkage.turns_fully() { 360 } else { 0 }
  claim if linkage.turns_fully() {
    every angle, spot in result { identical(spot, spoon_at(linkage, angle)) }
  }

  if not linkage.turns_fully() { return [] }
  List.filled_by(360, angle => spoon_at(linkage, angle))
}
