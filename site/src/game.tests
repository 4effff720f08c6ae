import ./sample_games { game_of }

test "three in a line win, and end the game" {
  var game = game_of([0, 3, 4, 5])
  expect game.outcome() is none and game.turn() == :blue
  expect game.play(8)
  expect game.outcome() == Outcome.won(:blue)
  expect not game.play(1)
}

test "either side may open" {
  expect game_of([2, 0, 4, 1, 6], opener: :red).outcome() == Outcome.won(:red)
}

test "a full grid is a draw, unless the last move wins" {
  expect game_of([0, 4, 8, 1, 7, 6, 2, 5, 3]).outcome() == Outcome.drawn
  expect game_of([0, 1, 2, 3, 4, 6, 5, 7, 8]).outcome() == Outcome.won(:blue)
}

test "a square can't be taken twice" {
  var game = game_of([4])
  expect not game.play(4)
  expect game.turn() == :red
}

test "an earlier position can be recalled" (opener: Side, tries: List<Square>) {
  var game = Game(opener)
  var seen: List<Position> = [game.position]
  for square in tries {
    if game.play(square) { seen.push(game.position) }
  }

  for count, position in seen { expect game.position_after(count) == position }
}
