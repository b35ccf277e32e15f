import ./samples { level_linkage }

// At 90 degrees, this one's spoon is at (1, 10).
const plain = level_linkage(ground: 4, crank: 1, link: 4, rocker: 5)

expect feeds(plain, Point { x: 1.0, y: 10.0 })
expect closest_angle(plain, Point { x: 1.0, y: 10.0 }) == 90
expect not feeds(plain, mouth)
expect not feeds(plain.with_length(:rocker, 1), Point { x: 1.0, y: 10.0 })
expect Hat.of(plain, Repair { pivot: :crank, hole: plain.crank_pivot }) is none
