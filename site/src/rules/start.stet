// What's on the pegboard at first, for a hat that isn't on the rack.
import random
import ./dealer { try_scramble }
import ./hat { Hat }
import ./judge
import ./linkage { Linkage, all_holes, longest_rod }
import ./part { Part }

// Every secret rod and pivot is wrong, every part that isn't secret is right, and it's no match.
pub spec fn is_fair_start(start: Linkage, hat: Hat, secrets: [Part]) -> Bool {
  (every part: Part { is_fairly_set(part, start, hat, secrets) })
    and judge.compare(start, hat.linkage) != :matched
}

spec fn is_fairly_set(part: Part, start: Linkage, hat: Hat, secrets: [Part]) -> Bool {
  if secrets.has(part) {
    part == :bend or not part.is_same_in(start, hat.linkage)
  } else {
    part.is_same_in(start, hat.linkage)
  }
}

// The dealer's way gives the best starts, but a hat may have none of that kind.
const scrambles = 300

pub fn start_for(hat: Hat, secrets: [Part], seed: Int) -> Linkage {
  claim is_fair_start(result, hat, secrets)
  claim result.turns_fully() or every other: Linkage {
    not (is_fair_start(other, hat, secrets) and other.turns_fully())
  }

  var rng = random.new(seed)
  for _ in 0..scrambles { return try_scramble(hat, secrets, edit rng) else continue }
  first_start(hat, hat.linkage, secrets, must_turn: true)
    else first_start(hat, hat.linkage, secrets, must_turn: false)
    else panic("every wrong guess matches the hat")
}

// Tries every way of getting the parts that are left wrong.
fn first_start(hat: Hat, guess: Linkage, left: [Part], must_turn: Bool) -> Linkage? {
  part = left.first() else {
    verdict = judge.compare(guess, hat.linkage)
    return if verdict == :matched or (must_turn and verdict == :jammed) { none } else { guess }
  }

  for tried in settings_of(part, guess) {
    if part != :bend and part.is_same_in(tried, hat.linkage) { continue }
    return first_start(hat, tried, left[1..], must_turn) else continue
  }

  none
}

// This linkage, with one part set in every way that it can be.
fn settings_of(part: Part, linkage: Linkage) -> List<Linkage> {
  match part {
    :pivot(pivot) => all_holes().map(hole => linkage.with_pivot(pivot, hole))
    :rod(rod) => List.filled_by(longest_rod, index => linkage.with_length(rod, index + 1))
    :bend => [linkage, linkage.flipped()]
  }
}
