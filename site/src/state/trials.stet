// What has come of this tab's comparisons and dinners. None of it is saved.
import ../rules/game { Game }
import ../rules/hat { closest_approach, mouth }
import ../rules/motion { Angle }
import ../rules/tries { Try, best_of }

// Where a trial went wrong, and by how many hundredths of a hole.
pub data Miss { angle: Angle, gap: Int }

pub var miss: Miss? = none

// This is true from a match that's made of other parts than the hat's, until the next change.
pub var has_swapped_parts = false

// Every try is kept, since a peek may rule out the best one.
var tries = List<Try>()

pub fn best_try_in(played: Game) -> Try? { best_of(@tries, played) }

pub fn judge_match(edit played: Game) {
  built = played.board
  match played.try_match() {
    :matched => @has_swapped_parts = built != played.hat.linkage
    :strayed(angle) => {
      tried = Try(built, played.hat.linkage, angle)
      @miss = Miss { angle, gap: tried.gap }
      @tries.push(tried)
    }
    :jammed => {}
  }
}

pub fn judge_dinner(edit played: Game) {
  played.try_serving()
  if played.stage == :served or not played.board.turns_fully() { return }
  closest = closest_approach(played.board, mouth)
  @miss = Miss { angle: closest.angle, gap: closest.shortfall() }
}

pub fn forget_verdict() { (@miss, @has_swapped_parts) = (none, false) }

pub fn forget_tries() { @tries.clear() }
