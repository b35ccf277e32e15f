// The comparisons that weren't matches, and which of them is the one to go back to.
import ./game { Game }
import ./judge { compare, gap_at }
import ./linkage { Linkage }
import ./motion { Angle }

// A pegboard that strayed from a hidden linkage, and its widest gap in hundredths of a hole.
pub type Try { pub readonly board: Linkage, hidden: Linkage, pub readonly gap: Int }

pub fn Try.new(board: Linkage, hidden: Linkage, worst: Angle) -> Try {
  proved require hidden.turns_fully() and compare(board, hidden) == :strayed(worst)

  Try { board, hidden, gap: gap_at(board, hidden, worst) }
}

// A peek locks a part, which rules out the tries that had it wrong.
fn Try.can_be_restored_in(self, game: Game) -> Bool {
  game.stage == :matching and @hidden == game.hat.linkage and game.allows(@board)
}

// The tries are in the order that they were made.
pub fn best_of(tries: [Try], game: Game) -> Try? {
  tries.filter(tried => tried.can_be_restored_in(game)).min_by(tried => tried.gap)
}
