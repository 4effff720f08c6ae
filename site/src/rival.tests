import ./game { Game, Outcome, game_of }

// Whether blue could beat the rival from here, by any play and with any luck.
fn can_be_beaten(rank: Rank, game: Game) -> Bool {
  if game.outcome() is some(outcome) { return outcome == :won(:blue) }

  choices = match game.turn() {
    :blue => game.position.free_squares()
    :red => best_squares(rank, game.position, :red)
  }

  choices.any(square => {
    var next = game
    next.play(square) and can_be_beaten(rank, next)
  })
}

test "the ambassador never loses, whoever opens" {
  set_time_limit(120s)

  expect not can_be_beaten(:ambassador, Game(each(Side.blue, Side.red)))
}

test "the attaché and the consul can be beaten" {
  expect can_be_beaten(each(Rank.attache, Rank.consul), Game(:blue))
}

test "only the attaché overlooks a threat" {
  position = game_of([0, 4, 1]).position
  expect best_squares(:consul, position, :red) == [2]
  expect best_squares(:attache, position, :red) == [2, 3, 5, 6, 7, 8]
}

test "a win comes before a block" (rank: Rank, luck: Size) {
  expect choose(rank, game_of([0, 3, 1, 4, 8]).position, :red, luck) == 5
}

test "the consul makes two threats at once when it can" {
  position = game_of([4, 1, 0, 8], opener: :red).position
  expect best_squares(:consul, position, :red) == [3, 6]
}

test "only the ambassador sees a double threat coming" {
  position = game_of([0]).position
  expect best_squares(:ambassador, position, :red) == [4]
  expect best_squares(:consul, position, :red).size == 8
}
