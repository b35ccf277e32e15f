// What's kept between visits. The hats themselves aren't, since each is dealt again from its
// number.
import json { Json }
import ./dealer { HatNumber, deal, hat_count }
import ./game { Game, Rating, Stage, rating_for }
import ./linkage { Linkage }
import ./motion { Angle }
import ./part { Part }

pub data SavedGame {
  board: Linkage,
  peeked: List<Part>,
  marks: List<Angle>,
  stage: Stage,
  is_repair_shown: Bool,
}

pub data Progress { games: Map<Int, SavedGame> = Map() }
Progress is Json

pub fn SavedGame.of(played: Game) -> SavedGame {
  SavedGame {
    board: played.board,
    peeked: played.peeked,
    marks: played.marks,
    stage: played.stage,
    is_repair_shown: played.is_repair_shown,
  }
}

// The saved moves are made again, so even a save that's been tampered with gives a lawful game.
pub fn Progress.resume(self, number: HatNumber) -> Game {
  var resumed = Game(deal(number))
  saved = @games.get(number) else return resumed
  for angle in saved.marks { resumed.mark(angle) }
  for part in saved.peeked { resumed.peek(part) }
  if saved.stage != :matching {
    _ = resumed.rebuild(resumed.hat.linkage)
    _ = resumed.try_match()
  }

  _ = resumed.rebuild(saved.board)
  if saved.is_repair_shown { resumed.show_repair() }
  if saved.stage == :served { resumed.try_serving() }
  resumed
}

// It's none until that hat's dinner has been served.
pub fn Progress.rating(self, number: Int) -> Rating? {
  saved = try @games.get(number)
  if saved.stage != :served { return none }
  rating_for(saved.peeked.size, saved.is_repair_shown)
}

pub fn Progress.stars(self) -> Int {
  var total = 0
  for number in 1..=hat_count { total += @rating(number) else continue }
  total
}

// The first hat after this number whose guest is still hungry, going round to the start if need be.
pub fn Progress.next_unserved(self, after: Size) -> HatNumber? {
  for step in 0..hat_count {
    number = (after + step) % hat_count + 1
    if @rating(number) is none { return number }
  }

  none
}
