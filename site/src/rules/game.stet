// One player's progress with one hat, and the moves that they may make.
import json { Json }
import ./dealer { Puzzle }
import ./hat { Hat, feeds, mouth }
import ./judge { Verdict }
import ./linkage { Hole, Linkage, Pivot }
import ./motion { Angle }
import ./part { Part, all_parts }

pub const most_marks = 8

pub type Stage = matching | repairing | served
Stage is Json

pub type Rating = Int where 1 <= it <= 3

pub type Game {
  pub readonly hat: Hat,
  pub readonly board: Linkage,
  pub readonly hidden: List<Part>,
  pub readonly peeked: List<Part> = [],
  pub readonly marks: List<Angle> = [],
  pub readonly stage: Stage = :matching,
  pub readonly is_repair_shown: Bool = false,
}
  claim @marks.size <= 8
  claim every later in 0..@marks.size {
    every earlier in 0..later { @marks[earlier] < @marks[later] }
  }
  // A part that the player can't change is never wrong, so the hat can always still be matched.
  claim if @stage == :matching {
    every part: Part {
      (@hidden.has(part) and not @peeked.has(part)) or part.is_same_in(@board, @hat.linkage)
    }
  }
  claim if @stage != :matching { differs_by_one_pivot_at_most(@board, @hat.linkage) }
  claim if @stage == :served { feeds(@board, mouth) }
  // Only a hint that tells the player something is paid for, and only once.
  claim every part in @peeked { @hidden.has(part) }
  claim every later in 0..@peeked.size {
    every earlier in 0..later { @peeked[earlier] != @peeked[later] }
  }
  claim if @is_repair_shown { @stage != :matching }
  // These cover every move, including one that's added later.
  claim every method { @hat == old @hat and @hidden == old @hidden }
  claim every method except [try_match] { (@stage == :matching) == (old @stage == :matching) }
  claim every method except [try_serving] { (@stage == :served) == (old @stage == :served) }
  claim every method except [peek, show_repair] { @rating() == old @rating() }
  claim every method {
    if old @stage == :served { @rating() == old @rating() }
  }

pub fn Game.new(puzzle: Puzzle) -> Game {
  claim result.is_of(puzzle)
  claim result.stage == :matching and result.marks.is_empty()
  claim result.peeked.is_empty() and not result.is_repair_shown and result.rating() == 3

  var game = Game { hat: puzzle.hat, board: puzzle.hat.linkage, hidden: puzzle.hidden }
  _ = game.rebuild(puzzle.start)
  game
}

pub spec fn Game.is_of(self, puzzle: Puzzle) -> Bool {
  @hat == puzzle.hat and @hidden == puzzle.hidden
}

fn differs_by_one_pivot_at_most(board: Linkage, original: Linkage) -> Bool {
  board.with_pivot(:crank, original.crank_pivot) == original
    or board.with_pivot(:rocker, original.rocker_pivot) == original
}

pub fn Game.can_change(self, part: Part) -> Bool {
  claim if @stage == :matching { result == (@hidden.has(part) and not @peeked.has(part)) }
  claim if @stage == :repairing {
    result == (part == :pivot(:crank) or part == :pivot(:rocker))
  }

  claim if @stage == :served { not result }

  match @stage {
    :matching => @hidden.has(part) and not @peeked.has(part)
    :repairing => part is :pivot(_)
    :served => false
  }
}

// The rules for what may go on the pegboard, worded apart from the code that enforces them.
pub spec fn Game.is_lawful(self, board: Linkage) -> Bool {
  match @stage {
    :matching => every part: Part {
      (@hidden.has(part) and not @peeked.has(part)) or part.is_same_in(board, @board)
    }
    :repairing => any pivot: Pivot {
      every part: Part {
        part == :pivot(pivot) or part.is_same_in(board, @hat.linkage)
      }
    }
    :served => false
  }
}

pub fn Game.allows(self, board: Linkage) -> Bool {
  claim result == @is_lawful(board)

  match @stage {
    :matching => all_parts.all(part => @can_change(part) or part.is_same_in(board, @hat.linkage))
    :repairing => differs_by_one_pivot_at_most(board, @hat.linkage)
    :served => false
  }
}

// Puts another linkage on the pegboard. Returns false if that isn't allowed.
pub fn Game.rebuild(edit self, board: Linkage) -> Bool {
  claim result == (old self).is_lawful(board)
  claim identical(self, if result { Game { ..old self, board } } else { old self })

  is_allowed = @allows(board)
  if is_allowed { @board = board }
  is_allowed
}

// What the pegboard would be with a pivot in this hole. A repair may move only one pivot, so moving
// either puts the other back.
pub fn Game.board_with_pivot(self, pivot: Pivot, hole: Hole) -> Linkage {
  claim result.hole(pivot) == hole
  claim if @can_change(:pivot(pivot)) { @is_lawful(result) }
  claim if @stage == :matching or hole == @board.hole(pivot) {
    every part: Part { part == :pivot(pivot) or part.is_same_in(result, @board) }
  } else {
    every part: Part {
      part == :pivot(pivot) or part.is_same_in(result, @hat.linkage)
    }
  }

  if hole == @board.hole(pivot) { return @board }
  base = if @stage == :matching { @board } else { @hat.linkage }
  base.with_pivot(pivot, hole)
}

pub fn Game.can_mark(self, angle: Angle) -> Bool {
  @marks.size < most_marks and not @marks.has(angle)
}

// The marks are kept in the order of the turn.
pub fn Game.mark(edit self, angle: Angle) {
  claim identical(self, Game { ..old self, marks: @marks })
  claim every other: Angle {
    @marks.has(other) == ((old @marks).has(other) or (other == angle and old @marks.size < 8))
  }

  if @can_mark(angle) { @marks.insert(@marks.count(other => other < angle), angle) }
}

pub fn Game.unmark(edit self, angle: Angle) {
  claim identical(self, Game { ..old self, marks: @marks })
  claim every other: Angle {
    @marks.has(other) == ((old @marks).has(other) and other != angle)
  }

  @marks.retain(other => other != angle)
}

// Gives away one hidden part, and fixes it on the pegboard.
pub fn Game.peek(edit self, part: Part) {
  spec is_hint = old @stage == :matching and old @hidden.has(part) and not old @peeked.has(part)
  claim if not is_hint { identical(self, old self) }
  claim if is_hint {
    identical(self, Game { ..old self, board: @board, peeked: @peeked })
      and @peeked == old @peeked + [part]
      and part.is_same_in(@board, @hat.linkage)
  }

  claim every other: Part { other == part or other.is_same_in(@board, old @board) }
  claim @rating() == if is_hint { max(1, old @rating() - 1) } else { old @rating() }

  if @stage != :matching or not @can_change(part) { return }
  @board = part.copied(@hat.linkage, @board)
  @peeked.push(part)
}

pub fn Game.show_repair(edit self) {
  spec is_hint = old @stage == :repairing and not old @is_repair_shown
  claim identical(self, if is_hint { Game { ..old self, is_repair_shown: true } } else { old self })
  claim @rating() == if is_hint { max(1, old @rating() - 1) } else { old @rating() }

  if @stage == :repairing { @is_repair_shown = true }
}

// A match may be made of other rods than the hat's. The repair is done on the hat's own, since
// those are the ones that are known to have one.
pub fn Game.try_match(edit self) -> Verdict {
  claim result == judge.compare(old @board, @hat.linkage)
  claim @stage
    == if old @stage == :matching and result == :matched { :repairing } else { old @stage }
  claim identical(self, Game { ..old self, board: @board, stage: @stage })
  claim @board == if @stage == old @stage { old @board } else { @hat.linkage }

  verdict = judge.compare(@board, @hat.linkage)
  if @stage == :matching and verdict == :matched {
    @board = @hat.linkage
    @stage = :repairing
  }

  verdict
}

pub fn Game.try_serving(edit self) {
  claim @stage
    == if old @stage == :repairing and feeds(@board, mouth) { :served } else { old @stage }
  claim identical(self, Game { ..old self, stage: @stage })

  if @stage == :repairing and feeds(@board, mouth) { @stage = :served }
}

pub fn Game.rating(self) -> Rating {
  spec hints = @peeked.size + if @is_repair_shown { 1 } else { 0 }
  claim (result == 3) == (hints == 0) and (result == 2) == (hints == 1)

  rating_for(@peeked.size, @is_repair_shown)
}

// Each hint costs one of three stars, but every dinner earns one.
pub fn rating_for(peeks: Size, is_repair_shown: Bool) -> Rating {
  max(1, 3 - peeks - if is_repair_shown { 1 } else { 0 })
}

// No game is a dead end. Whatever has been done so far, these moves serve dinner at no more cost.
pub fn can_be_finished(take game: Game) -> Bool {
  claim result

  stars = game.rating()
  if game.stage == :matching {
    _ = game.rebuild(game.hat.linkage)
    _ = game.try_match()
  }

  _ = game.rebuild(game.board_with_pivot(game.hat.repair.pivot, game.hat.repair.hole))
  game.try_serving()
  game.stage == :served and game.rating() == stars
}
