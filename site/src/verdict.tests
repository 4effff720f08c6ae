import ./grid { lines }
import ./sample_games { game_of }

// Judges the last of these moves, which blue began.
fn judge_last(moves: [Square]) -> Verdict {
  (game, move) = (game_of(moves), moves.size - 1)
  judge(game.position_after(move), game.mover(move), moves[move])
}

test "a gaffe is offered every square that would have kept the prospect" {
  expect judge_last([0, 5, 1])
    == Verdict { before: :win, after: :loss, offered: [2, 4, 6], missed_wins: [] }
  expect judge_last([0, 5])
    == Verdict { before: :draw, after: :loss, offered: [4], missed_wins: [] }
}

test "a move in a game that's already lost is no gaffe" {
  expect judge_last([0, 5, 1, 2, 7])
    == Verdict { before: :loss, after: :loss, offered: [], missed_wins: [] }
}

test "passing up a win is noticed, whether or not it's a gaffe" {
  expect judge_last([4, 5, 8, 0, 6, 7, 3])
    == Verdict { before: :win, after: :draw, offered: [2], missed_wins: [2] }
  expect judge_last([0, 5, 4, 8, 2, 3, 7])
    == Verdict { before: :win, after: :win, offered: [], missed_wins: [1, 6] }
}

test "taking one of two wins doesn't pass up the other" {
  expect judge_last([0, 5, 4, 8, 2, 3, 1]).missed_wins.is_empty()
}

// A plain model, which plays every game out to its end.

fn completes_a_line(position: Position, side: Side, square: Square) -> Bool {
  lines.any(line => line.has(square) and line.count(it => position.holds(side, it)) == 2)
}

// What the game is worth to the side whose turn it is. On the way, it checks the verdict on every
// move from here, and from each later position that isn't yet known.
fn checked_worth(edit known: Map<(Position, Side), Int>, position: Position, side: Side) -> Int {
  if known.get((position, side)) is some(worth) { return worth }

  free = position.free_squares()
  wins = free.filter(square => completes_a_line(position, side, square))
  var worths = [0; 9]
  for square in free {
    next = position.after(side, square)
    worths[square] = if wins.has(square) {
      1
    } else {
      -checked_worth(edit known, next, side.other())
    }
  }

  best = free.map(square => worths[square]).max() else return 0
  for taken in free {
    verdict = judge(position, side, taken)
    is_worse = worths[taken] < best
    expect verdict.before.worth == best and verdict.after.worth == worths[taken]
    expect verdict.is_gaffe() == is_worse
    expect verdict.offered == free.filter(square => is_worse and worths[square] == best)
    expect verdict.missed_wins == wins.filter(_ => not wins.has(taken))
  }

  known[(position, side)] = best
  best
}

test "every move from every position is judged as the plain model judges it" {
  set_time_limit(120s)

  var known = Map<(Position, Side), Int>()
  expect checked_worth(edit known, Position {}, each(Side.blue, Side.red)) == 0
  expect known.size == 4520
}
