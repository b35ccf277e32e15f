// Invents hats, by trying linkages at random until one makes a good puzzle.
import random { Rng }
import ./hat { Hat, ear, mouth }
import ./limits { overreach_at }
import ./linkage { Hole, Length, Linkage, last_column, last_row }
import ./motion { path }
import ./repairs { gentlest_repair }

pub fn invent_hat(edit rng: Rng) -> Hat {
  // Few linkages with a long crank fit in a hat, so they'd hardly ever be dealt if the crank were
  // drawn afresh for each try.
  crank: Length = 1 + rng.below(2)
  loop {
    candidate = random_linkage(edit rng).with_length(:crank, crank)
    if not is_wearable(candidate) or not is_comical(candidate) { continue }
    repair = gentlest_repair(candidate) else continue
    return Hat.of(candidate, repair) else continue
  }
}

pub fn random_linkage(edit rng: Rng) -> Linkage {
  Linkage {
    crank_pivot: random_hole(edit rng),
    rocker_pivot: random_hole(edit rng),
    crank: 1 + rng.below(3),
    link: 3 + rng.below(7),
    rocker: 3 + rng.below(7),
    handle: 5 + rng.below(7),
    bend: if rng.chance(0.5) { :left } else { :right },
  }
}

fn random_hole(edit rng: Rng) -> Hole {
  Hole { column: rng.below(last_column + 1), row: rng.below(last_row + 1) }
}

// The rack's twenty were chosen by every tenth degree, so this can't look any closer.
pub fn is_wearable(candidate: Linkage) -> Bool {
  if not candidate.turns_fully() { return false }
  for angle in 0..360 by 10 {
    if overreach_at(candidate, angle) is not none { return false }
  }

  true
}

// The spoon goes squarely into the ear, and comes nowhere near the mouth.
fn is_comical(candidate: Linkage) -> Bool {
  spots = path(candidate)
  spots.any(spot => spot.distance(ear) < 0.3) and spots.all(spot => spot.distance(mouth) > 1.5)
}
