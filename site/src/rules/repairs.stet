// Finds the moves of one pivot that bring a spoon to the mouth.
import ./hat { Repair }
import ./linkage { Linkage, all_holes }

pub fn repairs_of(broken: Linkage) -> List<Repair> {
  claim every repair: Repair { result.has(repair) == repair.mends(broken) }
  claim result.is_empty() == every repair: Repair { not repair.mends(broken) }

  moves = all_holes().map(hole => Repair { pivot: :crank, hole })
    + all_holes().map(hole => Repair { pivot: :rocker, hole })
  moves.filter(move => move.mends(broken))
}

// The repair that moves a pivot least, if there's any.
pub fn gentlest_repair(broken: Linkage) -> Repair? {
  claim (result is none) == every repair: Repair { not repair.mends(broken) }
  claim if result is some(repair) { is_gentlest(repair, broken) }

  repairs_of(broken).min_by(repair => squared_move(repair, broken))
}

pub spec fn is_gentlest(repair: Repair, broken: Linkage) -> Bool {
  repair.mends(broken) and every other: Repair {
    not other.mends(broken) or squared_move(repair, broken) <= squared_move(other, broken)
  }
}

fn squared_move(repair: Repair, broken: Linkage) -> Int {
  home = broken.hole(repair.pivot)
  (across, down) = (repair.hole.column - home.column, repair.hole.row - home.row)
  across * across + down * down
}
