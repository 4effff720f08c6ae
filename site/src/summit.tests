import ./deal { Number }

type Step = pick(Square) | reply | swap

test "swapping boards at any time never changes the game" (
  number: Number,
  rank: Rank,
  opener: Side,
  steps: List<Step>,
) {
  var restless = Summit(Deal(number), :computer(rank), opener, :cards)
  var still = Summit(Deal(number), :computer(rank), opener, :map)
  for step in steps {
    match step {
      :pick(square) => expect restless.pick(square) == still.pick(square)
      :reply => {
        restless.let_rival_move()
        still.let_rival_move()
      }
      :swap => restless.swap_boards()
    }

    expect restless.game == still.game
  }
}

test "neither envoy can move out of turn" {
  var summit = Summit(Deal(1), :computer(:ambassador), :blue, :cards)
  summit.let_rival_move()
  expect summit.pick(0) and not summit.pick(1)
  summit.let_rival_move()
  summit.let_rival_move()
  expect summit.game.moves == [0, 4]
}

test "the rival always sits at the other board" {
  var summit = Summit(Deal(1), :computer(:ambassador), :blue, :cards)
  expect summit.pick(0)
  summit.let_rival_move()
  summit.swap_boards()
  expect summit.pick(1)
  summit.let_rival_move()
  expect summit.made_on == [:cards, :map, :map, :cards]
}

test "the rival's opening varies from one summit to the next" {
  var openings = Set<Square>()
  for number in 1..=60 {
    openings.add(after_reply(Summit(Deal(number), :computer(:consul), :red, :cards)).moves[0])
  }

  expect openings.size == 9
}

test "a friend makes red's moves, and the computer makes none" {
  var summit = Summit(Deal(1), :friend, :red, :cards)
  summit.let_rival_move()
  expect summit.pick(3) and summit.pick(4) and not summit.pick(4)
  expect summit.game.position.holds(:red, 3) and summit.game.moves == [3, 4]
}
