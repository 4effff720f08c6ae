import ./deal { Number }
import ./grid { Position, squares }
import ./sample_games {
  Turn, against_the_consul, between_friends, count_unwinnable_summits, draw_by_a_missed_win,
  play_out, usual_draw, usual_loss, usual_win,
}

type Step = pick(Square) | reply | swap

test "swapping boards at any time never changes the game" (
  number: Number,
  rank: Rank,
  opener: Side,
  steps: List<Step>,
) {
  var restless = Summit(Deal(number), :computer(rank), opener, :cards)
  var still = Summit(Deal(number), :computer(rank), opener, :map)
  for step in steps {
    match step {
      :pick(square) => expect restless.pick(square) == still.pick(square)
      :reply => {
        restless.let_rival_move()
        still.let_rival_move()
      }
      :swap => restless.swap_boards()
    }

    expect restless.game == still.game
  }
}

test "neither envoy can move out of turn" {
  var summit = Summit(Deal(1), :computer(:ambassador), :blue, :cards)
  summit.let_rival_move()
  expect summit.pick(0) and not summit.pick(1)
  summit.let_rival_move()
  summit.let_rival_move()
  expect summit.game.moves == [0, 4]
}

test "the rival always sits at the other board" {
  var summit = Summit(Deal(1), :computer(:ambassador), :blue, :cards)
  expect summit.pick(0)
  summit.let_rival_move()
  summit.swap_boards()
  expect summit.pick(1)
  summit.let_rival_move()
  expect summit.made_on == [:cards, :map, :map, :cards]
}

test "every move is recorded with the opponent who made it or heard it" (opponent: Opponent) {
  var summit = Summit(Deal(1), opponent, :blue, :cards)
  expect summit.pick(0)
  if opponent == :friend { expect summit.pick(4) } else { summit.let_rival_move() }
  expect summit.seated == [opponent, opponent]
}

test "the rival's opening varies from one summit to the next" {
  var openings = Set<Square>()
  for number in 1..=60 {
    openings.add(after_reply(Summit(Deal(number), :computer(:consul), :red, :cards)).moves[0])
  }

  expect openings.size == 9
}

test "a friend makes red's moves, and the computer makes none" {
  var summit = Summit(Deal(1), :friend, :red, :cards)
  summit.let_rival_move()
  expect summit.pick(3) and summit.pick(4) and not summit.pick(4)
  expect summit.game.position.holds(:red, 3) and summit.game.moves == [3, 4]
}

// Every game that a person can play against the computer from here, to its end.
fn endings(start: Summit) -> List<Game> {
  var summit = start
  summit.let_rival_move()
  if summit.game.is_over() { return [summit.game] }

  summit.game.position.free_squares().flat_map(square => {
    var next = copy summit
    expect next.pick(square)
    endings(next)
  })
}

fn games_against(rank: Rank, opener: Side) -> List<Game> {
  numbers: List<Number> = [1, 2, 3, 7, 9999]
  numbers.flat_map(number => endings(Summit(Deal(number), :computer(rank), opener, :cards)))
}

// Whether red, with no win of its own to take, ever left blue's only threat open.
fn overlooks_a_threat(game: Game) -> Bool {
  for move, square in game.moves {
    before = game.position_after(move)
    threats = before.free_squares().filter(it => before.wins_with(:blue, it))
    is_exposed = game.mover(move) == :red and not before.wins_with(:red, square)
    if is_exposed and threats.size == 1 and not threats.has(square) { return true }
  }

  false
}

test "the rank that was invited is the one that plays, to the end of every game" {
  (rank, opener) = (each(Rank.attache, Rank.consul, Rank.ambassador), each(Side.blue, Side.red))
  games = games_against(rank, opener)
  expect games.any(overlooks_a_threat) == (rank == :attache)
  expect games.any(game => game.position.has_won(:blue)) == (rank != :ambassador)

  var replies = Set<(Position, Square)>()
  for game in games {
    for move, square in game.moves {
      if game.mover(move) == :red { replies.add((game.position_after(move), square)) }
    }
  }

  for (position, square) in replies { expect could_choose(rank, position, square) }
}

test "when the consul opens, it can be beaten in about two thirds of the summits" {
  set_time_limit(120s)

  expect count_unwinnable_summits(:consul, :red) == 3314
}

test "when the consul opens, six games beat it in summit 7, and none does in some others" {
  (number, wins) = each((7, 6), (4196, 0), (5807, 0), (7430, 0))
  games = endings(Summit(Deal(number), :computer(:consul), :red, :cards))
  expect games.count(game => game.position.has_won(:blue)) == wins
}

// There are at most nine choices, so nine lucks reach them all.
fn could_choose(rank: Rank, position: Position, square: Square) -> Bool {
  squares.any(luck => rival.choose(rank, position, :red, luck) == square)
}

test "only a person's move can be taken back" {
  var summit = Summit(Deal(7), :computer(:consul), :red, :cards)
  summit.let_rival_move()
  expect summit.pick(summit.game.position.free_squares()[0])
  summit.let_rival_move()
  expect [-1, 0, 1, 2, 3].filter(move => summit.was_made_by_a_person(move)) == [1]
}

// Each attempt has its turns, and then which of the person's moves to take back.
test "taking a move back gives the summit as it stood, however many attempts there have been" (
  number: Number,
  opponent: Opponent,
  opener: Side,
  attempts: [([Turn; 9], Square); 3],
) {
  var summit = Summit(Deal(number), opponent, opener, :cards)
  var stood = List<Summit>()
  for (turns, regret) in attempts {
    (finished, before_moves) = play_out(summit, turns)
    stood.extend(before_moves.filter(it => not it.awaits_rival()))

    chosen = regret % stood.size
    summit = taken_back(finished, stood[chosen].game.moves.size, opponent)
    expect summit == stood[chosen]
    stood.truncate(chosen)
  }
}

fn numbers_to_try_again(summit: Summit, opponent: Opponent) -> List<Int> {
  List.filled_by(11, number => number).filter(number => summit.can_try_again(number - 1, opponent))
}

test "any rank takes over at a person's move, but the ambassador not where they have a sure win" {
  (lost, won) = (against_the_consul(usual_loss), against_the_consul(usual_win))
  for rank in [Rank.attache, Rank.consul] {
    expect numbers_to_try_again(lost, :computer(rank)) == [1, 3, 5]
    expect numbers_to_try_again(won, :computer(rank)) == [1, 3, 5, 7]
  }

  expect numbers_to_try_again(lost, :computer(:ambassador)) == [1, 5]
  expect numbers_to_try_again(won, :computer(:ambassador)) == [1]
}

test "a friend and the computer never take over from each other" {
  summit = between_friends([:parrot, :speech])
  expect numbers_to_try_again(summit, :friend) == [1, 2]
  expect numbers_to_try_again(summit, :computer(:consul)).is_empty()
  expect numbers_to_try_again(against_the_consul(usual_loss), :friend).is_empty()
}

test "the ambassador can't be beaten in any game that it takes over" {
  drawn = against_the_consul(draw_by_a_missed_win)
  expect numbers_to_try_again(drawn, :computer(:ambassador)) == [1, 9]

  for summit in [drawn, against_the_consul(usual_loss), against_the_consul(usual_draw)] {
    for number in numbers_to_try_again(summit, :computer(:ambassador)) {
      games = endings(taken_back(summit, number - 1, :computer(:ambassador)))
      expect not games.any(game => game.position.has_won(:blue))
    }
  }
}

// Each attempt has its turns, and then which of the person's moves to try again, against which
// rank.
test "however often the rival changes, each move stays with the one who was at the table" (
  number: Number,
  first: Rank,
  opener: Side,
  attempts: [([Turn; 9], Square, Rank); 4],
) {
  var summit = Summit(Deal(number), :computer(first), opener, :cards)
  var rank = first, expected = List<Opponent>()
  for (turns, regret, next) in attempts {
    (finished, before_moves) = play_out(summit, turns)
    for before in before_moves {
      expect before.seated == expected
      move = before.game.moves.size
      if before.awaits_rival() {
        reply = rival.choose(rank, before.game.position, :red, luck(number, move))
        expect finished.game.moves[move] == reply
      }

      expected.push(:computer(rank))
    }

    expect finished.seated == expected
    numbers = numbers_to_try_again(finished, :computer(next))
    again = numbers[regret % numbers.size] - 1
    summit = taken_back(finished, again, :computer(next))
    expected.truncate(again)
    rank = next
  }
}
