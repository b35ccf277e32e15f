// What's kept between visits. The hats themselves aren't, since each is dealt again from its
// number or its serial.
import json { Json }
import ./code { Serial }
import ./dealer { HatNumber, Puzzle, hat_count }
import ./game { Game, Rating, Stage, rating_for }
import ./linkage { Linkage }
import ./motion { Angle }
import ./part { Part }
import ./pick { HatId, Pick }

pub data SavedGame {
  board: Linkage,
  peeked: List<Part>,
  marks: List<Angle>,
  stage: Stage,
  is_repair_shown: Bool,
}

SavedGame is Json

// The games are in the order in which they were begun.
pub data Progress { games: Map<Int, SavedGame> = Map() }
Progress is Json

pub fn SavedGame.of(played: Game) -> SavedGame {
  SavedGame {
    board: played.board,
    peeked: played.peeked,
    marks: played.marks,
    stage: played.stage,
    is_repair_shown: played.is_repair_shown,
  }
}

// The saved moves are made again, so even a save that's been tampered with gives a lawful game.
fn SavedGame.replay(self, puzzle: Puzzle) -> Game {
  claim result.is_of(puzzle)
  claim every left: Game {
    if left.is_of(puzzle) and SavedGame.of(left) == self { result == left }
  }

  spec is_honest = any left: Game { left.is_of(puzzle) and SavedGame.of(left) == self }
  var resumed = Game(puzzle)
  for done, angle in @marks {
    invariant resumed.is_of(puzzle) and resumed.stage == :matching and resumed.peeked.is_empty()
    invariant if is_honest { resumed.marks == @marks[..done] }

    resumed.mark(angle)
  }

  for done, part in @peeked {
    invariant resumed.is_of(puzzle) and resumed.stage == :matching
    invariant if is_honest {
      resumed.marks == @marks and resumed.peeked == @peeked[..done]
    }

    resumed.peek(part)
  }

  if @stage != :matching {
    _ = resumed.rebuild(resumed.hat.linkage)
    _ = resumed.try_match()
  }

  _ = resumed.rebuild(@board)
  if @is_repair_shown { resumed.show_repair() }
  if @stage == :served { resumed.try_serving() }
  resumed
}

// Keeps this game in place of `seen`, which is what the caller takes to be saved for the hat.
// Returns false if that's out of date, so that no tab can overwrite a game that it hasn't seen.
pub fn Progress.keep(edit self, number: HatId, seen: SavedGame?, played: Game) -> Bool {
  claim result == ((old @games).get(number) == seen)
  claim if result { @games.get(number) == SavedGame.of(played) } else { identical(self, old self) }
  claim every other: Int {
    other == number or @games.get(other) == (old @games).get(other)
  }

  claim if result {
    @rating(number) == if played.stage == :served { some(played.rating()) } else { none }
  }

  claim if (old self).has_only_hats() { @has_only_hats() }
  claim number <= 20 or @stars() == (old self).stars()

  if @games.get(number) != seen { return false }
  @games[number] = SavedGame.of(played)
  true
}

// Forgets the hat's game, unless it's no longer the one that was seen.
pub fn Progress.forget(edit self, number: HatId, seen: SavedGame?) {
  claim if (old @games).get(number) == seen {
    not @games.has(number)
  } else {
    identical(self, old self)
  }

  claim every other: Int {
    other == number or @games.get(other) == (old @games).get(other)
  }

  claim number <= 20 or @stars() == (old self).stars()

  if @games.get(number) == seen { @games.retain((other, _) => other != number) }
}

pub fn Progress.resume(self, pick: Pick) -> Game {
  claim result.is_of(pick.puzzle())
  claim if not @games.has(pick.id()) { result == Game(pick.puzzle()) }

  // A game comes back exactly as it was left.
  claim every left: Game {
    if left.is_of(pick.puzzle()) and @games.get(pick.id()) == SavedGame.of(left) { result == left }
  }

  saved = @games.get(pick.id()) else return Game(pick.puzzle())
  saved.replay(pick.puzzle())
}

// It's none if any of the save is damaged.
pub fn Progress.read(text: Str) -> Progress? {
  whole = try json.try_decode<Progress>(text)
  if not whole.has_only_hats() { return none }

  // A save whose "games" is misspelled decodes too, as if it had none.
  if whole.games.is_empty() and text.contains("[[") { none } else { whole }
}

fn Progress.has_only_hats(self) -> Bool { @games.all((number, _) => HatId.of(number) is not none) }

pub proof fn progress_reads_back(progress: Progress) {
  claim json.try_decode<Progress>(json.encode(progress)) == progress
  claim if progress.has_only_hats() {
    progress.games.is_empty() or Progress.read(json.encode(progress)) == progress
  }
}

expect Progress.read(json.encode(Progress {})) == Progress {}

// Every game that can be read from a save, whatever has happened to the rest of it.
pub fn Progress.salvage(text: Str) -> Progress { games_among(bracketed(text)) }

// Each stretch of the text from a bracket to the one that closes it. A game is saved as
// `[number, game]`, so a whole one is among these even if the text around it isn't JSON.
fn bracketed(text: Str) -> List<Str> {
  var pieces = List<Str>(), opened = List<Int>()
  for at, byte in text.bytes {
    if byte == '[' { opened.push(at) }

    // A game's brackets go two deep. Reading the pieces around those could take minutes.
    if opened.size > 2 { _ = opened.remove(0) }
    if byte == ']' and opened.pop() is some(from) { pieces.push(text[from..at + 1]) }
  }

  pieces
}

fn entry_in(piece: Str) -> (HatId, SavedGame)? { json.try_decode<(HatId, SavedGame)>(piece) }

// If two games bear one number, there's no telling which is damaged, so the one that has got
// further is kept.
fn games_among(pieces: [Str]) -> Progress {
  claim every piece in pieces {
    if entry_in(piece) is some((number, saved)) {
      result.games.get(number) is some(kept) and Int(kept.stage) >= Int(saved.stage)
    }
  }

  claim every number, kept in result.games {
    any piece in pieces { entry_in(piece) == (number, kept) }
  }

  var games = Map<Int, SavedGame>()
  for piece in pieces {
    (number, saved) = entry_in(piece) else continue
    if games.get(number) is some(kept) and Int(kept.stage) >= Int(saved.stage) { continue }
    games[number] = saved
  }

  Progress { games }
}

// It's none until that hat's dinner has been served.
pub fn Progress.rating(self, number: Int) -> Rating? {
  saved = try @games.get(number)
  if saved.stage != :served { return none }
  rating_for(saved.peeked.size, saved.is_repair_shown)
}

pub fn Progress.stars(self) -> Int {
  claim result == range_list(1, 21).sum(number => @rating(number) else 0)

  var total = 0
  for number in 1..=hat_count { total += @rating(number) else continue }
  total
}

// The hats that have a game but aren't on the rack, the latest begun first.
pub fn Progress.hatbox(self) -> List<Serial> {
  claim every serial: Serial { result.has(serial) == @games.has(serial) }

  @games.keys().filter_map(number => Serial.of(number)).reversed()
}

// The first hat after this number whose guest is still hungry, going round to the start if need be.
pub fn Progress.next_unserved(self, after: Size) -> HatNumber? {
  claim (result is none) == every number in 1..=20 { @rating(number) is not none }
  claim if result is some(next) { @rating(next) is none }

  for step in 0..hat_count {
    invariant every passed in 1..=20 {
      (passed - 1 - after).floor_mod(20) >= step or @rating(passed) is not none
    }

    number = (after + step) % hat_count + 1
    if @rating(number) is none { return number }
  }

  none
}
