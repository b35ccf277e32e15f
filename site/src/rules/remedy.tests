import ./dealer { HatNumber, deal }
import ./part { Part }

test "every jam has a remedy" (number: HatNumber, spares: Linkage, peeks: List<Part>) {
  var game = Game(deal(number))
  for part in copy game.hidden { expect game.rebuild(part.copied(spares, game.board)) }
  expect remedies(game, game.board).is_empty() == game.board.turns_fully()
  for part in peeks {
    game.peek(part)
    expect remedies(game, game.board).is_empty() == game.board.turns_fully()
  }
}
