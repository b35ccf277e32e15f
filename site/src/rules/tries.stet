// The comparisons that weren't matches, and which of them is the one to go back to.
import ./game { Game }
import ./judge { compare, gap_at }
import ./linkage { Linkage }
import ./motion { Angle }
import ./part { Part }

// A pegboard that strayed from a hat's original linkage, and its widest gap in hundredths of a
// hole.
pub type Try { pub readonly board: Linkage, original: Linkage, pub readonly gap: Int }
  claim @original.turns_fully() and @board.turns_fully()
  claim compare(@board, @original) is :strayed(worst) and @gap == gap_at(@board, @original, worst)

pub fn Try.new(board: Linkage, original: Linkage, worst: Angle) -> Try {
  proved require original.turns_fully() and compare(board, original) == :strayed(worst)
  claim result.board == board and result.original == original

  Try { board, original, gap: gap_at(board, original, worst) }
}

// A peek locks a part, which rules out the tries that had it wrong.
fn Try.can_be_restored_in(self, game: Game) -> Bool {
  game.stage == :matching and @original == game.hat.linkage and game.allows(@board)
}

// Which tries count, worded apart from the code that finds them.
spec fn is_in_play(tried: Try, game: Game) -> Bool {
  game.stage == :matching and tried.original == game.hat.linkage and every part: Part {
    game.can_change(part) or part.is_same_in(tried.board, game.hat.linkage)
  }
}

// No other try is closer than this one, and no earlier one is level with it.
spec fn is_best_at(at: Int, tries: [Try], game: Game) -> Bool {
  0 <= at < tries.size and is_in_play(tries[at], game) and every other in 0..tries.size {
    if is_in_play(tries[other], game) {
      tries[at].gap < tries[other].gap or (tries[at].gap == tries[other].gap and at <= other)
    }
  }
}

// The tries are in the order that they were made.
pub fn best_of(tries: [Try], game: Game) -> Try? {
  claim (result is none) == every tried in tries { not is_in_play(tried, game) }
  claim if result is some(best) {
    any at in 0..tries.size { tries[at] == best and is_best_at(at, tries, game) }
  }

  var best_at: Int? = none
  for next, tried in tries {
    invariant if best_at is some(at) {
      is_best_at(at, tries[..next], game)
    } else {
      every done in 0..next { not is_in_play(tries[done], game) }
    }

    if best_at is some(at) and tries[at].gap <= tried.gap { continue }
    if tried.can_be_restored_in(game) { best_at = next }
  }

  tries[try best_at]
}

// Whatever has been done since, the pegboard takes the best try at no cost in stars or marks, and a
// comparison then gives the gap that was shown.
pub fn going_back_is_safe(take game: Game, tries: [Try]) -> Bool {
  claim result

  best = best_of(tries, game) else return true
  (stars, marks) = (game.rating(), copy game.marks)
  if not game.rebuild(best.board) or game.rating() != stars or game.marks != marks { return false }
  game.try_match() is :strayed(worst) and gap_at(game.board, game.hat.linkage, worst) == best.gap
}
