import ./dealer { deal }
import ./linkage { all_holes }
import ./samples { level_linkage, nearest_approach }

// At 90 degrees, this one's spoon is at (1, 10).
const plain = level_linkage(ground: 4, crank: 1, link: 4, rocker: 5)

expect feeds(plain, Point { x: 1.0, y: 10.0 })
expect closest_approach(plain, Point { x: 1.0, y: 10.0 }).angle == 90
expect not feeds(plain, mouth)
expect not feeds(plain.with_length(:rocker, 1), Point { x: 1.0, y: 10.0 })
expect Hat.of(plain, Repair { pivot: :crank, hole: plain.crank_pivot }) is none

// The straight lines cut inside the curve, by 0.027 for the fastest spoon of hat 8.
test "a miss is measured from where the spoon really passes, for every repair of every hat" {
  broken = deal(each(1..=20)).hat.linkage
  for pivot in Pivot.all {
    for hole in all_holes() {
      tried = broken.with_pivot(pivot, hole)
      if not tried.turns_fully() or feeds(tried, mouth) { continue }
      distance = closest_approach(tried, mouth).distance
      expect distance > reach and distance.is_near(nearest_approach(tried, mouth), 0.03)
    }
  }
}
