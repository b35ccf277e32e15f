// What makes a hat a fair puzzle.
import ./linkage { Hole, Linkage, Pivot }
import ./motion { Angle, path, spoon_at }
import ./point { Point }

// Every guest's head is in the same place, below the pegboard's holes.
pub const ear = Point { x: 1.8, y: 12.2 }
pub const mouth = Point { x: 6.4, y: 14.2 }

// The spoon delivers its soup if it comes this near.
pub const reach = 0.5

pub data Repair { pivot: Pivot, hole: Hole }

pub fn Repair.mends(self, broken: Linkage) -> Bool {
  feeds(broken.with_pivot(@pivot, @hole), mouth)
}

pub type Hat { pub readonly linkage: Linkage, pub readonly repair: Repair }
  claim @linkage.turns_fully()
  claim feeds(@linkage, ear) and not feeds(@linkage, mouth)
  claim feeds(@linkage.with_pivot(@repair.pivot, @repair.hole), mouth)

// This is the only way to make a Hat, so the dealer's search needs no proof of its own.
pub fn Hat.of(linkage: Linkage, repair: Repair) -> Hat? {
  if not feeds(linkage, ear) or feeds(linkage, mouth) { return none }
  if not feeds(linkage.with_pivot(repair.pivot, repair.hole), mouth) { return none }
  Hat { linkage, repair }
}

// A fast spoon can pass right through the target between two whole degrees. So what's judged is the
// path as it's drawn, with a straight line from each degree to the next.
pub fn feeds(linkage: Linkage, target: Point) -> Bool {
  claim result
    == (linkage.turns_fully() and any angle in 0..360 {
      target.distance_to_line(spoon_at(linkage, angle), spoon_at(linkage, (angle + 1) % 360)) <= 0.5
    })

  // A spoon that can be stopped within reach always counts.
  claim if linkage.turns_fully() and target.is_within(61.0) {
    every angle in 0..360 {
      if spoon_at(linkage, angle).distance(target) <= 0.5 { result }
    }
  }

  if not linkage.turns_fully() { return false }
  spots = path(linkage)
  for angle in 0..360 {
    if target.distance_to_line(spots[angle], spots[(angle + 1) % 360]) <= reach { return true }
  }

  false
}

// How near the spoon's path comes to a target, and the whole degree that's nearest to that place.
pub data Approach { angle: Angle, distance: F64 }

// How far the spoon is from feeding, in hundredths of a hole. This rounds up, so that no miss is
// reported as 0.00.
pub fn Approach.shortfall(self) -> Int { ((@distance - reach) * 100.0).ceil().to_int_clamped() }

pub fn closest_approach(linkage: Linkage, target: Point) -> Approach {
  proved require linkage.turns_fully()

  spots = path(linkage)
  var closest = Approach { angle: 0, distance: F64.infinity() }
  for angle in 0..360 {
    next = (angle + 1) % 360
    distance = target.distance_to_line(spots[angle], spots[next])
    if distance < closest.distance {
      is_next_nearer = spots[next].distance(target) < spots[angle].distance(target)
      closest = Approach { angle: if is_next_nearer { next } else { angle }, distance }
    }
  }

  closest
}
