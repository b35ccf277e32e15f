// Invents hats, by trying linkages at random until one makes a good puzzle.
import random { Rng }
import ./hat { Hat, Repair, ear, feeds, mouth }
import ./linkage { Hole, Length, Linkage, Pivot, all_holes, last_column, last_row }
import ./motion { center, path, pose_at }
import ./point { Point }

pub fn invent_hat(edit rng: Rng) -> Hat {
  // Few linkages with a long crank fit in a hat, so they'd hardly ever be dealt if the crank were
  // drawn afresh for each try.
  crank: Length = 1 + rng.below(2)
  loop {
    candidate = random_linkage(edit rng).with_length(:crank, crank)
    if not is_wearable(candidate) or not is_comical(candidate) { continue }
    repair = gentlest_repair(candidate) else continue
    return Hat.of(candidate, repair) else continue
  }
}

pub fn random_linkage(edit rng: Rng) -> Linkage {
  Linkage {
    crank_pivot: random_hole(edit rng),
    rocker_pivot: random_hole(edit rng),
    crank: 1 + rng.below(3),
    link: 3 + rng.below(7),
    rocker: 3 + rng.below(7),
    handle: 5 + rng.below(7),
    bend: if rng.chance(0.5) { :left } else { :right },
  }
}

fn random_hole(edit rng: Rng) -> Hole {
  Hole { column: rng.below(last_column + 1), row: rng.below(last_row + 1) }
}

// The rods stay under the felt, and the spoon stays between the brim and the table.
pub fn is_wearable(candidate: Linkage) -> Bool {
  if not candidate.turns_fully() { return false }
  for angle in 0..360 by 10 {
    pose = pose_at(candidate, F64(angle))
    if not (is_under_felt(pose.tip) and is_under_felt(pose.elbow)) { return false }
    if not (-4.2 <= pose.spoon.x <= 14.2 and 8.9 <= pose.spoon.y <= 18.0) { return false }
  }

  true
}

fn is_under_felt(joint: Point) -> Bool { -1.0 <= joint.x <= 11.0 and -1.1 <= joint.y <= 7.6 }

// The spoon goes squarely into the ear, and comes nowhere near the mouth.
fn is_comical(candidate: Linkage) -> Bool {
  spots = path(candidate)
  spots.any(spot => spot.distance(ear) < 0.3) and spots.all(spot => spot.distance(mouth) > 1.5)
}

// The repair that moves a pivot least, if there's any.
fn gentlest_repair(broken: Linkage) -> Repair? {
  var repairs = List<Repair>()
  for pivot in Pivot.all {
    for hole in all_holes() {
      if feeds(broken.with_pivot(pivot, hole), mouth) { repairs.push(Repair { pivot, hole }) }
    }
  }

  repairs.min_by(repair => center(repair.hole).distance(center(broken.hole(repair.pivot))))
}
