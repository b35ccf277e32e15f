// What the player could do about a jam.
import ./game { Game }
import ./linkage { Linkage, longest_rod }

pub type Remedy =
  | longer_link
  | longer_rocker
  | closer_pivots
  | more_equal_lengths
  | farther_pivots
  | shorter_crank

// The changes that would ease this board's jam, leaving out those that the game doesn't allow.
pub fn remedies(game: Game, board: Linkage) -> List<Remedy> {
  jam = board.jam() else return []
  helpful: List<Remedy> = match jam {
    :too_far => [:longer_link, :longer_rocker, :closer_pivots, :shorter_crank]
    :too_near => [:more_equal_lengths, :farther_pivots, :shorter_crank]
  }

  helpful.filter(remedy => remedy.is_allowed(game, board))
}

fn Remedy.is_allowed(self, game: Game, board: Linkage) -> Bool {
  can_move = game.can_change(:pivot(:crank)) or game.can_change(:pivot(:rocker))
  match self {
    :longer_link => game.can_change(:rod(:link)) and board.link < longest_rod
    :longer_rocker => game.can_change(:rod(:rocker)) and board.rocker < longest_rod
    :closer_pivots => can_move and board.crank_pivot != board.rocker_pivot
    :more_equal_lengths => board.link != board.rocker
      and (game.can_change(:rod(:link)) or game.can_change(:rod(:rocker)))
    :farther_pivots => can_move
    :shorter_crank => game.can_change(:rod(:crank)) and board.crank > 1
  }
}
