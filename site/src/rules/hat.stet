// What makes a hat a fair puzzle.
import ./linkage { Hole, Linkage, Pivot }
import ./motion { Angle, spoon_at }
import ./point { Point }

// Every guest's head is in the same place, below the pegboard's holes.
pub const ear = Point { x: 1.8, y: 12.2 }
pub const mouth = Point { x: 6.4, y: 14.2 }

// The spoon delivers its soup if it comes this near.
pub const reach = 0.5

pub data Repair { pivot: Pivot, hole: Hole }

pub type Hat { pub readonly linkage: Linkage, pub readonly repair: Repair }
  claim @linkage.turns_fully()
  claim feeds(@linkage, ear) and not feeds(@linkage, mouth)
  claim feeds(@linkage.with_pivot(@repair.pivot, @repair.hole), mouth)

// This is the only way to make a Hat, so the dealer's search needs no proof of its own.
pub fn Hat.of(linkage: Linkage, repair: Repair) -> Hat? {
  if not feeds(linkage, ear) or feeds(linkage, mouth) { return none }
  if not feeds(linkage.with_pivot(repair.pivot, repair.hole), mouth) { return none }
  Hat { linkage, repair }
}

pub fn feeds(linkage: Linkage, target: Point) -> Bool {
  claim result
    == (linkage.turns_fully()
      and any angle in 0..360 { spoon_at(linkage, angle).distance(target) <= 0.5 })

  if not linkage.turns_fully() { return false }
  for angle in 0..360 {
    if spoon_at(linkage, angle).distance(target) <= reach { return true }
  }

  false
}

// The angle at which the spoon comes nearest to the target.
pub fn closest_angle(linkage: Linkage, target: Point) -> Angle {
  proved require linkage.turns_fully()

  var best: Angle = 0, least = F64.infinity()
  for angle in 0..360 {
    distance = spoon_at(linkage, angle).distance(target)
    if distance < least { (best, least) = (angle, distance) }
  }

  best
}
