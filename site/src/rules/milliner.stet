// Invents hats, by trying linkages at random until one makes a good puzzle.
import random { Rng }
import ./hat { Hat, Repair, ear, mouth }
import ./linkage { Hole, Length, Linkage, Pivot, all_holes, last_column, last_row }
import ./motion { path, pose_at }
import ./point { Point }

pub data Limits { left: F64, top: F64, right: F64, bottom: F64 }

// The rods stay under the felt, and the spoon stays between the brim and the table.
pub const rod_limits = Limits { left: -1.0, top: -1.1, right: 11.0, bottom: 7.6 }
pub const spoon_limits = Limits { left: -4.2, top: 8.9, right: 14.2, bottom: 18.0 }

pub fn Limits.has(self, spot: Point) -> Bool {
  @left <= spot.x <= @right and @top <= spot.y <= @bottom
}

pub fn invent_hat(edit rng: Rng) -> Hat {
  // Few linkages with a long crank fit in a hat, so they'd hardly ever be dealt if the crank were
  // drawn afresh for each try.
  crank: Length = 1 + rng.below(2)
  loop {
    candidate = random_linkage(edit rng).with_length(:crank, crank)
    if not is_wearable(candidate) or not is_comical(candidate) { continue }
    repair = gentlest_repair(candidate) else continue
    return Hat.of(candidate, repair) else continue
  }
}

pub fn random_linkage(edit rng: Rng) -> Linkage {
  Linkage {
    crank_pivot: random_hole(edit rng),
    rocker_pivot: random_hole(edit rng),
    crank: 1 + rng.below(3),
    link: 3 + rng.below(7),
    rocker: 3 + rng.below(7),
    handle: 5 + rng.below(7),
    bend: if rng.chance(0.5) { :left } else { :right },
  }
}

fn random_hole(edit rng: Rng) -> Hole {
  Hole { column: rng.below(last_column + 1), row: rng.below(last_row + 1) }
}

// The rack's twenty were chosen by every tenth degree, so this can't look any closer.
pub fn is_wearable(candidate: Linkage) -> Bool {
  if not candidate.turns_fully() { return false }
  for angle in 0..360 by 10 {
    pose = pose_at(candidate, F64(angle))
    if not (rod_limits.has(pose.tip) and rod_limits.has(pose.elbow)) { return false }
    if not spoon_limits.has(pose.spoon) { return false }
  }

  true
}

// The spoon goes squarely into the ear, and comes nowhere near the mouth.
fn is_comical(candidate: Linkage) -> Bool {
  spots = path(candidate)
  spots.any(spot => spot.distance(ear) < 0.3) and spots.all(spot => spot.distance(mouth) > 1.5)
}

pub fn repairs_of(broken: Linkage) -> List<Repair> {
  claim every repair: Repair { result.has(repair) == repair.mends(broken) }
  claim result.is_empty() == every repair: Repair { not repair.mends(broken) }

  moves = all_holes().map(hole => Repair { pivot: :crank, hole })
    + all_holes().map(hole => Repair { pivot: :rocker, hole })
  moves.filter(move => move.mends(broken))
}

// The repair that moves a pivot least, if there's any.
pub fn gentlest_repair(broken: Linkage) -> Repair? {
  claim (result is none) == every repair: Repair { not repair.mends(broken) }
  claim if result is some(repair) { is_gentlest(repair, broken) }

  repairs_of(broken).min_by(repair => squared_move(repair, broken))
}

pub spec fn is_gentlest(repair: Repair, broken: Linkage) -> Bool {
  repair.mends(broken) and every other: Repair {
    not other.mends(broken) or squared_move(repair, broken) <= squared_move(other, broken)
  }
}

fn squared_move(repair: Repair, broken: Linkage) -> Int {
  home = broken.hole(repair.pivot)
  (across, down) = (repair.hole.column - home.column, repair.hole.row - home.row)
  across * across + down * down
}
