import ./sample_games { game_of }

test "a loss turns on the threat that went unanswered" {
  threat = Threat { line: 5, gap: 8 }
  expect find(game_of([0, 5, 1, 2, 7, 8]))
    == TurningPoint { move: 4, threatener: :red, threat, fate: :lost(:missed) }
}

test "when red opens, the same moves are the other side's threat" {
  threat = Threat { line: 5, gap: 8 }
  expect find(game_of([0, 5, 1, 2, 7, 8], opener: :red))
    == TurningPoint { move: 4, threatener: :blue, threat, fate: :lost(:missed) }
}

test "a double threat is told with the one that won first" {
  point = find(game_of([0, 5, 4, 8, 2, 6, 1])) else panic("none was found")
  expect point.move == 5 and point.threatener == :blue
  expect point.threats() == [Threat { line: 0, gap: 1 }, Threat { line: 7, gap: 6 }]
}

test "two lines with one gap are a single threat, since one move blocks both" {
  expect find(game_of([1, 4, 2, 5, 3, 7, 6, 8, 0]))?.fate == Fate.lost(:missed)
}

test "a draw turns on red's last threat that blue chose to block" {
  threat = Threat { line: 7, gap: 2 }
  expect find(game_of([0, 4, 8, 1, 7, 6, 2, 5, 3]))
    == TurningPoint { move: 6, threatener: :red, threat, fate: :blocked(:in_time) }
}

test "red's threat is still the one that a draw turns on when red opens" {
  threat = Threat { line: 5, gap: 5 }
  expect find(game_of([0, 4, 8, 1, 7, 6, 2, 5, 3], opener: :red))
    == TurningPoint { move: 7, threatener: :red, threat, fate: :blocked(:in_time) }
}

test "a draw without a threat has no turning point, and nor has a game in play" {
  expect find(game_of([0, 1, 2, 3, 7, 8, 5, 4, 6])) is none
  expect find(game_of([0, 5, 1])) is none
}

test "in every game that can be played, the story is true" {
  set_time_limit(120s)

  expect check_every_ending(Game(each(Side.blue, Side.red))) == 255_168
}

// Returns how many endings there were.
fn check_every_ending(game: Game) -> Int {
  if game.outcome() is some(outcome) {
    check_story(game, outcome)
    return 1
  }

  game.position.free_squares().sum(square => {
    var next = game
    _ = next.play(square)
    check_every_ending(next)
  })
}

fn check_story(game: Game, outcome: Outcome) {
  point = find(game) else {
    expect outcome == :drawn
    for move in 0..9 {
      before = game.position_after(move)
      expect not before.free_squares()
        .any(it => before.wins_with(:blue, it) or before.wins_with(:red, it))
    }

    return
  }

  position = game.position_after(point.move)
  expect game.mover(point.move) == point.threatener.other()
  for threat in point.threats() {
    expect position.is_free(threat.gap) and lines[threat.line].has(threat.gap)
    expect threat.held().count(square => position.holds(point.threatener, square)) == 2
  }

  gaps = position.free_squares().count(square => position.wins_with(point.threatener, square))
  match point.fate {
    :blocked(_) => expect outcome == :drawn and game.moves[point.move] == point.threat.gap
    :lost(:missed) => expect outcome == :won(point.threatener) and gaps == 1
    :lost(:doubled(second) | :beatable(second, _)) => {
      expect outcome == :won(point.threatener) and second.gap != point.threat.gap
    }
  }

  // The ninth move is the last, so a threat that's only blocked then wasn't stopped just in time.
  if point.fate == :blocked(:in_time) { expect point.move < 8 }
}
