import ./dealer { deal }
import ./samples { nearest_approach }

// Every part of this one is hidden.
const hardest = deal(17)

fn matched_game() -> Game {
  var game = Game(hardest)
  expect game.rebuild(hardest.hat.linkage)
  expect game.try_match() == :matched
  game
}

test "every hat on the rack can be matched, repaired and served" {
  puzzle = deal(each(1..=20))
  var game = Game(puzzle)
  expect game.board == puzzle.start
  expect game.try_match() is :strayed(_) and game.stage == :matching

  expect game.rebuild(puzzle.hat.linkage)
  expect game.try_match() == :matched
  game.try_serving()
  expect game.stage == :repairing

  expect game.rebuild(game.board_with_pivot(puzzle.hat.repair.pivot, puzzle.hat.repair.hole))
  game.try_serving()
  expect game.stage == :served and game.rating() == 3
  expect not game.rebuild(puzzle.hat.linkage)
}

test "the repair can't be served before the hat is matched" {
  var game = Game(hardest)
  repair = hardest.hat.repair
  expect game.rebuild(hardest.hat.linkage.with_pivot(repair.pivot, repair.hole))
  game.try_serving()
  expect game.stage == :matching
}

test "marks stay in order, and there's at most one at an angle and eight in all" {
  var game = Game(hardest)
  for angle in [200, 10, 200, 359, 0, 90, 91, 45, 300, 5] { game.mark(angle) }
  expect game.marks == [0, 10, 45, 90, 91, 200, 300, 359]
  game.unmark(90)
  game.mark(5)
  expect game.marks == [0, 5, 10, 45, 91, 200, 300, 359]
}

test "a peek fixes a part, and costs a star only once" {
  var game = Game(hardest)
  game.peek(:rod(:link))
  game.peek(:rod(:link))
  expect game.board == hardest.start.with_length(:link, hardest.hat.linkage.link)
  expect not game.rebuild(game.board.with_length(:link, 12))
  expect game.rating() == 2
  for part in all_parts { game.peek(part) }
  expect game.board == hardest.hat.linkage and game.rating() == 1
}

test "peeks that put the whole pegboard right still leave the felt on" {
  var game = Game(hardest)
  for part in all_parts { game.peek(part) }
  expect game.board == hardest.hat.linkage and game.stage == :matching
}

test "any linkage can be built on a hat whose parts are all hidden" (board: Linkage) {
  var game = Game(hardest)
  expect game.rebuild(board) and game.board == board
}

test "either pivot can be tried in every hole" {
  var game = matched_game()
  for pivot in Pivot.all {
    for hole in linkage.all_holes() {
      expect game.rebuild(game.board_with_pivot(pivot, hole)) and game.board.hole(pivot) == hole
    }
  }
}

test "every repair of every hat is served exactly when its spoon really gets to the mouth" {
  set_time_limit(120s)
  var matched = Game(deal(each(1..=20)))
  expect matched.rebuild(matched.hat.linkage) and matched.try_match() == :matched
  for pivot in Pivot.all {
    for hole in linkage.all_holes() {
      var game = copy matched
      expect game.rebuild(game.board_with_pivot(pivot, hole))
      game.try_serving()
      gets_there = game.board.turns_fully() and nearest_approach(game.board, mouth) <= 0.5
      expect (pivot, hole, game.stage == :served) == (pivot, hole, gets_there)
    }
  }
}

test "a repair moves one pivot, and no rod" {
  var game = matched_game()
  original = hardest.hat.linkage
  corner = Hole { column: 0, row: 5 }
  expect not game.rebuild(original.with_length(:handle, 12))
  expect not game.rebuild(original.flipped())
  expect not game.rebuild(original.with_pivot(:crank, corner).with_pivot(:rocker, corner))

  expect game.rebuild(game.board_with_pivot(:crank, corner))

  // Picking up the other pivot, and dropping it where it was, doesn't undo that.
  expect game.board_with_pivot(:rocker, original.rocker_pivot) == game.board
  expect game.rebuild(game.board_with_pivot(:rocker, corner))
  expect game.board == original.with_pivot(:rocker, corner)
}

test "being shown the repair costs a star" {
  var game = matched_game()
  game.show_repair()
  game.show_repair()
  expect game.rating() == 2
}

test "a hint that comes too early or too late is refused, and costs nothing" {
  var fresh = Game(hardest)
  fresh.show_repair()
  expect fresh == Game(hardest)

  var game = matched_game()
  game.peek(:pivot(:crank))
  expect game.rebuild(game.board_with_pivot(hardest.hat.repair.pivot, hardest.hat.repair.hole))
  game.try_serving()
  game.show_repair()
  expect game.stage == :served and game.rating() == 3
}
