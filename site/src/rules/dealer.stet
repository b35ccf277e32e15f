// The rack of numbered hats. A hat's number is its seed, so it's the same for everyone.
import random { Rng }
import ./hat { Hat }
import ./judge
import ./linkage { Linkage, Pivot, Rod }
import ./milliner
import ./motion { path }
import ./part { Part }

pub const hats_per_shelf = 4
pub const hat_count = 20

pub type HatNumber = Int where 1 <= it <= hat_count

// How many parts of each kind are missing from the inventor's notes.
pub table Shelf | title: Str   | pivots: Size | rods: Size | hides_bend: Bool {
  broth         | "Broth"      | 0            | 2          | false
  bisque        | "Bisque"     | 1            | 1          | false
  chowder       | "Chowder"    | 1            | 3          | false
  gumbo         | "Gumbo"      | 2            | 3          | false
  pea_souper    | "Pea-souper" | 2            | 4          | true
}

pub fn Shelf.secret_count(self) -> Int {
  @pivots + @rods + if @hides_bend { 1 } else { 0 }
}

// `start` is what's on the pegboard at first. It's right in every part but the secret ones.
pub data Puzzle { hat: Hat, secrets: List<Part>, start: Linkage }

// With this seed, no two hats on the rack are alike. Saved games depend on its staying the same.
const rack_seed = 1

pub fn shelf_of(number: HatNumber) -> Shelf { Shelf.all[(number - 1) / hats_per_shelf] }

pub fn deal(number: HatNumber) -> Puzzle {
  var rng = random.stream(rack_seed, number)
  dealt = milliner.invent_hat(edit rng)
  secrets = choose_secrets(shelf_of(number), edit rng)
  start = scramble(dealt, secrets, edit rng)
  Puzzle { hat: dealt, secrets, start }
}

pub fn choose_secrets(shelf: Shelf, edit rng: Rng) -> List<Part> {
  var secrets = List<Part>()
  for pivot in rng.sample(Pivot.all, shelf.pivots) { secrets.push(:pivot(pivot)) }
  for rod in rng.sample(Rod.all, shelf.rods) { secrets.push(:rod(rod)) }
  if shelf.hides_bend { secrets.push(:bend) }
  secrets
}

fn scramble(dealt: Hat, secrets: [Part], edit rng: Rng) -> Linkage {
  loop { return try_scramble(dealt, secrets, edit rng) else continue }
}

// One try at a guess that has every secret rod and pivot wrong, but still turns and keeps its spoon
// in sight.
pub fn try_scramble(dealt: Hat, secrets: [Part], edit rng: Rng) -> Linkage? {
  claim if result is some(guess) { is_fair_start(guess, dealt, secrets) and guess.turns_fully() }

  spares = milliner.random_linkage(edit rng)
  var guess = dealt.linkage
  for secret in secrets {
    invariant every part: Part { secrets.has(part) or part.is_same_in(guess, dealt.linkage) }

    guess = secret.copied(spares, guess)
  }

  if secrets.any(secret => secret != :bend and secret.is_same_in(guess, dealt.linkage)) {
    return none
  }

  if not turns_in_sight(guess) { return none }
  if judge.compare(guess, dealt.linkage) is :strayed(_) { guess } else { none }
}

pub fn turns_in_sight(guess: Linkage) -> Bool {
  guess.turns_fully() and path(guess).all(spot => -4.5 < spot.x < 14.5 and 6.0 < spot.y < 19.0)
}

// Every secret rod and pivot is wrong, every part that isn't secret is right, and it's no match.
pub spec fn is_fair_start(start: Linkage, hat: Hat, secrets: [Part]) -> Bool {
  (every part: Part { is_fairly_set(part, start, hat, secrets) })
    and judge.compare(start, hat.linkage) != :matched
}

spec fn is_fairly_set(part: Part, start: Linkage, hat: Hat, secrets: [Part]) -> Bool {
  if secrets.has(part) {
    part == :bend or not part.is_same_in(start, hat.linkage)
  } else {
    part.is_same_in(start, hat.linkage)
  }
}
