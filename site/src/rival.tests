import ./game { Game, Outcome }
import ./grid { lines, squares }
import ./sample_games { game_of }

// Whether blue could beat the rival from here, by any play and with any luck.
fn can_be_beaten(rank: Rank, game: Game) -> Bool {
  if game.outcome() is some(outcome) { return outcome == :won(:blue) }

  choices = match game.turn() {
    :blue => game.position.free_squares()
    :red => best_squares(rank, game.position, :red)
  }

  choices.any(square => {
    var next = game
    next.play(square) and can_be_beaten(rank, next)
  })
}

test "the ambassador never loses, whoever opens" {
  set_time_limit(120s)

  expect not can_be_beaten(:ambassador, Game(each(Side.blue, Side.red)))
}

test "the attaché and the consul can be beaten" {
  expect can_be_beaten(each(Rank.attache, Rank.consul), Game(:blue))
}

test "only the attaché overlooks a threat" {
  position = game_of([0, 4, 1]).position
  expect best_squares(:consul, position, :red) == [2]
  expect best_squares(:attache, position, :red) == [2, 3, 5, 6, 7, 8]
}

test "a win comes before a block" (rank: Rank, luck: Size) {
  expect choose(rank, game_of([0, 3, 1, 4, 8]).position, :red, luck) == 5
}

test "the consul makes two threats at once when it can" {
  position = game_of([4, 1, 0, 8], opener: :red).position
  expect best_squares(:consul, position, :red) == [3, 6]
}

test "only the ambassador sees a double threat coming" {
  position = game_of([0]).position
  expect best_squares(:ambassador, position, :red) == [4]
  expect best_squares(:consul, position, :red).size == 8
}

// A plain model of the ranks, from what the invitation says of each.

// The free squares that would give this side a line.
fn gaps(position: Position, side: Side) -> List<Square> {
  squares.filter(
    gap => position.is_free(gap)
      and lines.any(line => line.has(gap) and line.count(it => position.holds(side, it)) == 2)
  )
}

// What the game is worth to the side that takes this square: 1 for a win, and -1 for a loss.
fn worth(position: Position, side: Side, square: Square) -> Int {
  if gaps(position, side).has(square) { return 1 }

  next = position.after(side, square)
  var best: Int? = none
  for reply in next.free_squares() {
    best = max(best else -1, worth(next, side.other(), reply))
    if best == 1 { break }
  }

  -(best else 0)
}

fn model_choices(rank: Rank, position: Position) -> List<Square> {
  (free, wins, blocks) = (position.free_squares(), gaps(position, :red), gaps(position, :blue))
  if not wins.is_empty() { return wins }
  if rank == :attache { return free }
  if not blocks.is_empty() { return blocks }

  if rank == :consul {
    traps = free.filter(square => gaps(position.after(:red, square), :red).size >= 2)
    return if traps.is_empty() { free } else { traps }
  }

  best = free.map(square => worth(position, :red, square)).max()
  free.filter(square => worth(position, :red, square) == best)
}

fn add_reds_turns(edit found: Set<Position>, position: Position, turn: Side) {
  if position.has_won(turn.other()) or position.free_squares().is_empty() { return }
  if turn == :red and not found.add(position) { return }
  for square in position.free_squares() {
    add_reds_turns(edit found, position.after(turn, square), turn.other())
  }
}

test "each rank chooses as the plain model does, in every position that it can face" {
  set_time_limit(120s)

  rank = each(Rank.attache, Rank.consul, Rank.ambassador)
  var positions = Set<Position>()
  for opener in Side.all { add_reds_turns(edit positions, Position {}, opener) }
  expect positions.size == 4520
  for position in positions {
    expected = model_choices(rank, position)
    expect best_squares(rank, position, :red) == expected
    for luck, square in expected { expect choose(rank, position, :red, luck) == square }
  }
}
