// The boxes that a linkage has to stay in as it turns.
import ./linkage { Linkage }
import ./motion { Angle, path, pose_at }
import ./point { Point }

pub data Limits { left: F64, top: F64, right: F64, bottom: F64 }

// A hat's rods stay under the felt, and its spoon stays between the brim and the table.
pub const rod_limits = Limits { left: -1.0, top: -1.1, right: 11.0, bottom: 7.6 }
pub const spoon_limits = Limits { left: -4.2, top: 8.9, right: 14.2, bottom: 18.0 }

// The spoon that a pegboard starts with stays in its picture, and below its holes.
const sight_limits = Limits { left: -4.5, top: 6.0, right: 14.5, bottom: 19.0 }

// A spot on an edge counts.
fn Limits.has(self, spot: Point) -> Bool { @left <= spot.x <= @right and @top <= spot.y <= @bottom }

// A spot on an edge doesn't count. The starts that have been published were chosen this way.
fn Limits.surrounds(self, spot: Point) -> Bool {
  @left < spot.x < @right and @top < spot.y < @bottom
}

// What's outside a hat's limits, and at which angle.
pub type Overreach = rods(Angle) | spoon(Angle)

pub fn overreach_at(linkage: Linkage, angle: Angle) -> Overreach? {
  proved require linkage.turns_fully()

  pose = pose_at(linkage, F64(angle))
  if not (rod_limits.has(pose.tip) and rod_limits.has(pose.elbow)) { return :rods(angle) }
  if not spoon_limits.has(pose.spoon) { return :spoon(angle) }
  none
}

pub fn turns_in_sight(start: Linkage) -> Bool {
  start.turns_fully() and path(start).all(spot => sight_limits.surrounds(spot))
}
