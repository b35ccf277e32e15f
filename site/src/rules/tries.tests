import ./dealer { deal }
import ./samples { written }

// This hat is F3 A1 1 5 8 6 left, and its crank and link are hidden.
const first = deal(1)

fn try_of(board: Linkage, game: Game) -> Try {
  :strayed(worst) = compare(board, game.hat.linkage) else panic("it isn't a try")
  Try(board, game.hat.linkage, worst)
}

fn tries_on_first_hat() -> List<Try> {
  ["2 6", "1 7", "1 6"].map(rods => try_of(written("F3 A1 {rods} 8 6 left"), Game(first)))
}

test "the best try has the smallest widest gap, wherever it comes" {
  tries = tries_on_first_hat()
  expect tries.map(tried => tried.gap) == [527, 665, 358]
  expect best_of([], Game(first)) is none
  expect best_of(tries[..2], Game(first))?.gap == 527
  expect best_of(tries, Game(first))?.gap == 358
  expect best_of(tries.reversed(), Game(first))?.gap == 358
}

test "of two that are level, the earlier stays" {
  game = Game(deal(3))
  handles = each([8, 6], [6, 8])
  tries = handles.map(handle => try_of(game.hat.linkage.with_length(:handle, handle), game))
  expect tries.all(tried => tried.gap == 100)
  expect best_of(tries, game)?.board.handle == handles[0]
}

test "a peek rules out just the tries that had its part wrong" {
  var game = Game(first)
  game.peek(:rod(:crank))
  expect best_of(tries_on_first_hat(), game)?.gap == 358
  expect best_of(tries_on_first_hat()[..2], game)?.gap == 665
  game.peek(:rod(:link))
  expect best_of(tries_on_first_hat(), game) is none
}

test "a try is no use on another hat, or once the felt is off" {
  var game = Game(deal(17))
  expect best_of(tries_on_first_hat(), game) is none

  // The repair would allow this pegboard.
  moved = try_of(game.hat.linkage.with_pivot(game.hat.repair.pivot, game.hat.repair.hole), game)
  expect best_of([moved], game) == moved
  expect game.rebuild(game.hat.linkage) and game.try_match() == :matched
  expect best_of([moved], game) is none
}
