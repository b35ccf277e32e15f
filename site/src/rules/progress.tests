import ./dealer { deal }
import ./linkage { Hole, Length, Pivot, Rod }
import ./samples { sample_progress, saved_entries }

type Move =
  | mark(Angle)
  | resize(Rod, Length)
  | move_pivot(Pivot, Hole)
  | peek(Part)
  | copy_hat
  | ask
  | repair
  | serve

fn play(edit played: Game, move: Move) {
  match move {
    :mark(angle) => played.mark(angle)
    :resize(rod, length) => _ = played.rebuild(played.board.with_length(rod, length))
    :move_pivot(pivot, hole) => _ = played.rebuild(played.board_with_pivot(pivot, hole))
    :peek(part) => played.peek(part)
    :copy_hat => {
      _ = played.rebuild(played.hat.linkage)
      _ = played.try_match()
    }
    :ask => played.show_repair()
    :repair => play(edit played, :move_pivot(played.hat.repair.pivot, played.hat.repair.hole))
    :serve => played.try_serving()
  }
}

test "any game comes back as it was saved" (moves: List<Move>) {
  var progress = Progress {}
  var played = progress.resume(:rack(17))
  for move in moves { play(edit played, move) }
  expect progress.keep(17, none, played)
  expect json.decode<Progress>(json.encode(progress)).resume(:rack(17)) == played
}

// Random moves seldom get as far as dinner, so this stops at each point of a whole game.
test "a game with every kind of hint comes back at each stage, with its stars" {
  var progress = Progress {}
  var played = progress.resume(:rack(17))
  var stages = List<Stage>()
  for move in [Move.mark(90), :peek(:bend), :mark(5), :copy_hat, :ask, :repair, :serve] {
    play(edit played, move)
    seen = progress.games.get(17)
    expect progress.keep(17, seen, played)
    expect json.decode<Progress>(json.encode(progress)).resume(:rack(17)) == played
    expect progress.stars() == if move == :serve { 1 } else { 0 }
    stages.push(played.stage)
  }

  expect stages[2..] == [:matching, :repairing, :repairing, :repairing, :served]
  progress.forget(17, SavedGame.of(played))
  expect progress == Progress {}
}

fn claimed_as_served() -> SavedGame {
  SavedGame {
    board: deal(1).start,
    peeked: [],
    marks: [5, 5],
    stage: :served,
    is_repair_shown: true,
  }
}

test "a save can't bring back a dinner that was never served" {
  var progress = Progress {}
  progress.games[1] = claimed_as_served()
  expect progress.resume(:rack(1)).stage == :repairing and progress.resume(:rack(1)).marks == [5]
}

test "the next hat is the next one that's unserved, until there's none" {
  var progress = Progress {}
  for number in [1, 19, 20] { progress.games[number] = claimed_as_served() }
  expect progress.next_unserved(17) == 18 and progress.next_unserved(18) == 2
  for number in 1..=20 { progress.games[number] = claimed_as_served() }
  expect progress.next_unserved(0) is none and progress.stars() == 40
}

test "wherever a save is damaged or cut off, each game that wasn't touched is still read" {
  set_time_limit(120s)
  whole = sample_progress()
  (text, entries) = (json.encode(whole), saved_entries(whole))
  (removed, added) = (each(0, 1, 9, text.size), each("", "[", "]", "}]", `"`, "x", "999"))
  for from in 0..text.size {
    to = min(text.size, from + removed)
    damaged = text[..from] + added + text[to..]
    read = Progress.read(damaged) else Progress.salvage(damaged)
    for index, entry in entries {
      if damaged.contains(entry) {
        expect read.games.get(index + 1) == whole.games.get(index + 1)
      }
    }

    expect read.games.size == whole.games.size or Progress.read(damaged) is none
  }
}

test "a game that has been given another hat's number doesn't take that hat's stars" {
  var saved = sample_progress()
  edit unfinished = saved.games[2]
  unfinished.stage = :matching
  damaged = json.encode(saved).replace("[2,", each("[1,", "[3,"))
  saved.forget(2, copy saved.games.get(2))
  expect Progress.read(damaged) is none and Progress.salvage(damaged) == saved
}

test "a save that has no games, or has spaces or an unknown field, isn't damaged" {
  text = json.encode(sample_progress())
  sound = [
    "\{\}",
    `{"games": []}`,
    json.pretty(text),
    text.replace(`"stage"`, `"note":"]","stage"`),
  ]
  expect Progress.read(each(sound)) is not none
}
