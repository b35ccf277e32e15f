// What's on the pegboard at first, for a hat that isn't on the rack.
import random
import ./dealer { is_fair_start, try_scramble }
import ./hat { Hat }
import ./judge
import ./linkage { Linkage, all_holes, longest_rod }
import ./part { Part, parts_make_the_whole }

pub spec fn every_start_jams(hat: Hat, hidden: [Part]) -> Bool {
  every start: Linkage {
    not (is_fair_start(start, hat, hidden) and start.turns_fully())
  }
}

// The dealer's way gives the best starts, but a hat may have none of that kind.
const scrambles = 300

pub fn start_for(hat: Hat, hidden: [Part], seed: Int) -> Linkage {
  claim is_fair_start(result, hat, hidden)
  claim result.turns_fully() or every_start_jams(hat, hidden)

  var rng = random.new(seed)
  for _ in 0..scrambles { return try_scramble(hat, hidden, edit rng) else continue }
  first_start(hat, hat.linkage, hidden, must_turn: true)
    else first_start(hat, hat.linkage, hidden, must_turn: false)
    else panic("every wrong guess matches the hat")
}

// It's `guess` with the parts that are left set wrong, and it's no match.
spec fn completes(start: Linkage, hat: Hat, guess: Linkage, left: [Part], must_turn: Bool) -> Bool {
  (every part: Part {
    if left.has(part) {
      part == :bend or not part.is_same_in(start, hat.linkage)
    } else {
      part.is_same_in(start, guess)
    }
  })
    and judge.compare(start, hat.linkage) != :matched
    and (start.turns_fully() or not must_turn)
}

// Tries every way of getting the parts that are left wrong.
fn first_start(hat: Hat, guess: Linkage, left: [Part], must_turn: Bool) -> Linkage? {
  claim if result is some(start) { completes(start, hat, guess, left, must_turn) }
  claim if result is none {
    every start: Linkage { not completes(start, hat, guess, left, must_turn) }
  }

  part = left.first() else {
    prove every start: Linkage {
      start == guess or not completes(start, hat, guess, left, must_turn)
    } by {
      parts_make_the_whole(start, guess)
    }

    verdict = judge.compare(guess, hat.linkage)
    return if verdict == :matched or (must_turn and verdict == :jammed) { none } else { guess }
  }

  settings = settings_of(part, guess)
  for done, tried in settings {
    invariant every start: Linkage {
      not completes(start, hat, guess, left, must_turn)
        or every at in 0..done { not part.is_same_in(start, settings[at]) }
    }

    prove every start: Linkage {
      if completes(start, hat, guess, left, must_turn) and part.is_same_in(start, tried) {
        completes(start, hat, tried, left[1..], must_turn)
      }
    }

    if part != :bend and part.is_same_in(tried, hat.linkage) { continue }
    return first_start(hat, tried, left[1..], must_turn) else continue
  }

  prove every start: Linkage { not completes(start, hat, guess, left, must_turn) } by {
    prove settings.has(part.copied(start, guess))
  }

  none
}

// This linkage, with one part set in every way that it can be.
fn settings_of(part: Part, linkage: Linkage) -> List<Linkage> {
  claim every setting in result {
    every other: Part { other == part or other.is_same_in(setting, linkage) }
  }

  claim every source: Linkage { result.has(part.copied(source, linkage)) }

  match part {
    :pivot(pivot) => all_holes().map(hole => linkage.with_pivot(pivot, hole))
    :rod(rod) => List.filled_by(longest_rod, index => linkage.with_length(rod, index + 1))
    :bend => [linkage, linkage.flipped()]
  }
}
