// The rack of numbered hats. A hat's number is its seed, so it's the same for everyone.
import random { Rng }
import ./hat { Hat }
import ./judge
import ./limits { turns_in_sight }
import ./linkage { Linkage, Pivot, Rod }
import ./milliner
import ./part { Part }

pub const hats_per_shelf = 4
pub const hat_count = 20

pub type HatNumber = Int where 1 <= it <= hat_count

// How many parts of each kind are missing from the inventor's notes.
pub table Shelf | title: Str   | pivots: Size | rods: Size | hides_bend: Bool {
  broth         | "Broth"      | 0            | 2          | false
  bisque        | "Bisque"     | 1            | 1          | false
  chowder       | "Chowder"    | 1            | 3          | false
  gumbo         | "Gumbo"      | 2            | 3          | false
  pea_souper    | "Pea-souper" | 2            | 4          | true
}

pub fn Shelf.hidden_count(self) -> Int {
  @pivots + @rods + if @hides_bend { 1 } else { 0 }
}

// `hidden` has the parts that the player isn't told. `start` is what's on the pegboard at first,
// and is right in every other part.
pub data Puzzle { hat: Hat, hidden: List<Part>, start: Linkage }

// With this seed, no two hats on the rack are alike. Saved games depend on its staying the same.
const rack_seed = 1

pub fn shelf_of(number: HatNumber) -> Shelf { Shelf.all[(number - 1) / hats_per_shelf] }

pub fn deal(number: HatNumber) -> Puzzle {
  var rng = random.stream(rack_seed, number)
  dealt = milliner.invent_hat(edit rng)
  hidden = choose_hidden(shelf_of(number), edit rng)
  start = scramble(dealt, hidden, edit rng)
  Puzzle { hat: dealt, hidden, start }
}

pub fn choose_hidden(shelf: Shelf, edit rng: Rng) -> List<Part> {
  var hidden = List<Part>()
  for pivot in rng.sample(Pivot.all, shelf.pivots) { hidden.push(:pivot(pivot)) }
  for rod in rng.sample(Rod.all, shelf.rods) { hidden.push(:rod(rod)) }
  if shelf.hides_bend { hidden.push(:bend) }
  hidden
}

fn scramble(dealt: Hat, hidden: [Part], edit rng: Rng) -> Linkage {
  loop { return try_scramble(dealt, hidden, edit rng) else continue }
}

// One try at a guess that has every hidden rod and pivot wrong, but still turns and keeps its spoon
// in sight.
pub fn try_scramble(dealt: Hat, hidden: [Part], edit rng: Rng) -> Linkage? {
  claim if result is some(guess) { is_fair_start(guess, dealt, hidden) and guess.turns_fully() }

  spares = milliner.random_linkage(edit rng)
  var guess = dealt.linkage
  for part in hidden {
    invariant every other: Part { hidden.has(other) or other.is_same_in(guess, dealt.linkage) }

    guess = part.copied(spares, guess)
  }

  if hidden.any(part => part != :bend and part.is_same_in(guess, dealt.linkage)) { return none }

  if not turns_in_sight(guess) { return none }
  if judge.compare(guess, dealt.linkage) is :strayed(_) { guess } else { none }
}

// Every hidden rod and pivot is wrong, every part that isn't hidden is right, and it's no match.
pub spec fn is_fair_start(start: Linkage, hat: Hat, hidden: [Part]) -> Bool {
  (every part: Part { is_fairly_set(part, start, hat, hidden) })
    and judge.compare(start, hat.linkage) != :matched
}

spec fn is_fairly_set(part: Part, start: Linkage, hat: Hat, hidden: [Part]) -> Bool {
  if hidden.has(part) {
    part == :bend or not part.is_same_in(start, hat.linkage)
  } else {
    part.is_same_in(start, hat.linkage)
  }
}
