import ./deal { Deal, Number }
import ./grid { Side, Square, lines, squares }
import ./rival { Rank }
import ./summit { Opponent }
import ./verdict { judge }

// Plays summit 7 against the consul. Its grid is drawn in helpers.tests.
pub fn played(board: Board, picks: [Square]) -> Summit {
  var summit = Summit(Deal(7), :computer(:consul), :blue, board)
  for square in picks {
    expect summit.pick(square)
    summit.let_rival_move()
  }

  summit
}

test "a threat that was missed on the cards is shown on the map" {
  chapters = tell(played(:cards, [0, 1, 7]))
  expect chapters.map(chapter => chapter.form) == [:cards, :cards, :map, :grid, :grid]
  expect chapters.map(chapter => chapter.title) == [
    "Back to move 5",
    "What you faced",
    "What the Consul saw",
    "What the interpreter saw",
    "How it ended",
  ]
  expect chapters[0].text == "The Consul needed just one more. Can you spot it?"
  expect chapters[1].text
    == "The garden and the hotel are both ancient. So is the navy, which was still free."
      + " You took the coffee instead."
  expect chapters[2].text.ends_with(
    "Eden Walk and Palace Parade already ran into Old Timeless, and Gallant Quay was the only other way in."
  )
  expect chapters[4].text.starts_with("The Consul got three in a row.")
}

test "the story starts on the board where the threat was missed, whatever is showing now" {
  var summit = played(:map, [0, 1, 7])
  summit.swap_boards()
  chapters = tell(summit)
  expect chapters.map(chapter => chapter.form) == [:map, :map, :cards, :grid, :grid]
  expect chapters[1].text
    == "Eden Walk and Palace Parade both reach Old Timeless. So does Gallant Quay, which was"
      + " still free. You took Nectar Street instead."
  expect chapters[2].text.ends_with(
    "“ancient”, typed on the garden and the hotel, and there it was again on the navy."
  )
}

test "a winner sees their double threat as the rival had to face it" {
  chapters = tell(played(:cards, [0, 4, 2, 1]))
  expect chapters[1].title == "What the Consul faced" and chapters[2].title == "What you saw"
  expect chapters[1].text
    == "Phoenix Road and Eden Walk both reach Little Hurry. So does Marvel Mile, which was still"
      + " free. Halcyon Drive would have won too, and the Consul couldn't take both."
  expect chapters.map(chapter => chapter.scene.lit) == [[], [0, 7], [0, 7], [0, 7], [0]]
}

test "a draw tells of a block" {
  chapters = tell(played(:cards, [0, 8, 3, 2, 7]))
  expect chapters[1].text
    == "The speech and the weather are both dull. So is the garden, which was still free."
      + " You took it just in time."
  expect chapters[4].text.starts_with("Every line was blocked")
}

test "a block that came after a win was passed up isn't said to be just in time" {
  // Blue could have taken the garden at move 7, and took the castle.
  chapters = tell(played(:cards, [4, 8, 6, 3, 1]))
  expect chapters[0].title == "Back to move 8"
  expect chapters[1].text
    == "Eloquent Row and Halcyon Drive both reach Restful Green. So does Eden Walk, which was still"
      + " free. The Consul took it, but you could have won with Eden Walk at move 7."
}

test "a block that was made in place of a win is told with the piece that would have won" {
  chapters = tell(played(:cards, [0, 4, 2, 7, 3]))
  expect chapters[0].title == "Back to move 7"
  expect chapters[1].text
    == "The weather and the navy are both wobbly. So is the coffee, which was still free."
      + " You took it, but could have won instead, with the railway."
}

test "the win that a blocker passed up is named on the board that they blocked on" {
  var summit = played(:cards, [0, 4, 2])
  summit.swap_boards()
  for square in [7, 3] {
    expect summit.pick(square)
    summit.let_rival_move()
  }

  expect tell(summit)[1].text
    .ends_with("You took it, but could have won instead, with Marvel Mile.")
}

test "a rival who had nothing better to do still blocks just in time" {
  chapters = tell(played(:cards, [0, 3, 2, 8, 7]))
  expect chapters[0].title == "Back to move 8"
  expect chapters[1].text.ends_with("The Consul took it just in time.")
}

test "a double threat isn't said to be hopeless when it could have been beaten to the win" {
  // Blue held the railway and the garden, so the parrot would have won.
  chapters = tell(played(:cards, [5, 1, 2, 6]))
  expect chapters[1].text
    == "The speech and the navy are both damp. So is the parrot, which was still free."
      + " The weather would have won too, but you could have won first, with the parrot."
  expect chapters[1].scene.lit == [6, 2]
}

test "a draw without a threat still shows all three boards" {
  var summit = Summit(Deal(7), :friend, :blue, :map)
  for square in [0, 1, 2, 3, 7, 8, 5, 4, 6] { expect summit.pick(square) }
  chapters = tell(summit)
  expect chapters[0].title == "Not one threat"
  expect chapters.map(chapter => chapter.form) == [:map, :cards, :grid, :grid]
  expect chapters.all(chapter => chapter.scene.lit.is_empty())
}

test "after a swap in the middle of the game, the story starts on the board that was swapped to" {
  var summit = played(:cards, [0, 1])
  summit.swap_boards()
  expect summit.pick(7)
  summit.let_rival_move()
  chapters = tell(summit)
  expect chapters.map(chapter => chapter.form) == [:map, :map, :cards, :grid, :grid]
  expect chapters[1].text.ends_with("You took Nectar Street instead.")
}

// Tries again from the move with this number, against another rank.
fn retried(first: Summit, number: Int, rank: Rank, picks: [Square]) -> Summit {
  var summit = first
  summit.take_back(number - 1, :computer(rank))
  for square in picks {
    expect summit.pick(square)
    summit.let_rival_move()
  }

  summit
}

test "a threat stays with the rival who made it, and the win goes to the one who finished" {
  chapters = tell(retried(played(:cards, [0, 1, 7]), 5, :attache, [7]))
  expect chapters[0].title == "Back to move 5" and chapters[2].title == "What the Consul saw"
  expect chapters[0].text == "The Consul needed just one more. Can you spot it?"
  expect chapters[4].text.starts_with("The Attaché got three in a row.")
}

test "a rival who takes over is named for a threat of their own" {
  chapters = tell(retried(played(:cards, [0, 1, 7]), 5, :ambassador, [8, 3]))
  expect chapters[0].title == "Back to move 7" and chapters[2].title == "What the Ambassador saw"
  expect chapters[0].text.starts_with("The Ambassador needed just one more.")
}

test "a threat is answered by the rival who had to answer it, whoever began or finished" {
  missed = tell(retried(played(:cards, [0, 1, 7]), 3, :attache, [1, 2]))
  expect missed[1].title == "What the Attaché faced"
  expect missed[1].text.ends_with("The Attaché took Nectar Street instead.")

  blocked = tell(retried(played(:cards, [4, 8, 6, 3, 1]), 9, :attache, [1]))
  expect blocked[1].title == "What the Consul faced"
  expect blocked[1].text.contains("The Consul took it, but you could have won")
}

// Plays a whole game. A move's turn says whether to swap boards first, and which free square a
// person takes. It also returns the board that was showing at each move.
pub fn play_out(start: Summit, turns: [(Bool, Square); 9]) -> (Summit, List<Board>) {
  var summit = start, showing = List<Board>()
  for (swaps, choice) in turns {
    if swaps { summit.swap_boards() }
    if summit.game.is_over() { break }

    showing.push(summit.showing)
    free = summit.game.position.free_squares()
    if summit.awaits_rival() {
      summit.let_rival_move()
    } else {
      expect summit.pick(free[choice % free.size])
    }
  }

  (summit, showing)
}

// The squares that a text names, in the words of one board.
pub fn named_in(text: Str, deal: Deal, board: Board) -> List<Square> {
  squares.filter(square => {
    subject = deal.boards.cards[square].subject
    if board == :cards {
      text.lower_ascii().contains("the {subject.name}")
    } else {
      text.contains(subject.road_name)
    }
  })
}

test "whoever opens and however they swap, the story is about the right board, envoy and pieces" (
  number: Number,
  opponent: Opponent,
  opener: Side,
  first: Board,
  turns: [(Bool, Square); 9],
) {
  deal = Deal(number)
  (summit, showing) = play_out(Summit(deal, opponent, opener, first), turns)
  chapters = tell(summit)
  point = turning_point.find(summit.game) else return

  facing = if point.move % 2 == 0 { opener } else { opener.other() }
  is_across = facing == :red and opponent != :friend
  faced = if is_across { showing[point.move].other() } else { showing[point.move] }
  expect chapters[..3].map(chapter => chapter.form.name)
    == [faced.name, faced.name, faced.other().name]
  expect chapters[..3].map(chapter => chapter.title) == [
    "Back to move {point.move + 1}",
    "What {called(opponent, facing)} faced",
    "What {called(opponent, facing.other())} saw",
  ]

  expect chapters[0].text.starts_with(
    sentence("{called(opponent, facing.other())} needed just one more")
  )
  answer = match point.fate {
    :missed => "took"
    :doubled(_) => "couldn't take both"
    :beatable(_, _) => "could have won first"
    :blocked => "took it just in time"
    :needlessly_blocked(_) => "took it, but could have won instead"
    :spared(_, _) => "took it, but {called(opponent, facing.other())} could have won"
  }

  expect chapters[1].text.lower_ascii()
    .contains("{called(opponent, facing)} {answer}".lower_ascii())

  line = lines[point.threat.line]
  also: List<Square> = match point.fate {
    :missed => [summit.game.moves[point.move]]
    :doubled(second) => [second.gap]
    :beatable(second, win) => [second.gap, win]
    :blocked => []
    :needlessly_blocked(win) | :spared(_, win) => [win]
  }

  expect named_in(chapters[1].text, deal, faced)
    == squares.filter(it => line.has(it) or also.has(it))
  expect named_in(chapters[2].text, deal, faced.other()) == line[..]
  expect named_in(chapters[1].text, deal, faced.other()).is_empty()
  expect named_in(chapters[2].text, deal, faced).is_empty()

  grievance = try deal.boards.cards[line[0]].grievances.first_where(
    it => line.all(square => deal.boards.cards[square].grievances.has(it))
  )
  expect chapters[1].text.contains(
    if faced == :cards { "both {grievance.name}." } else { "both reach {grievance.town.title}." }
  )
  expect chapters[2].text.contains("“{grievance.name}”")
    and chapters[2].text.contains(grievance.town.title)
  if summit.game.outcome() is some(:won(_)) {
    expect chapters[4].text.starts_with(
      sentence("{called(opponent, facing.other())} got three in a row")
    )
  }
}

test "wherever the rival changes, the story credits the threat, its answer and the win rightly" (
  number: Number,
  ranks: (Rank, Rank),
  opener: Side,
  attempts: [[(Bool, Square); 9]; 2],
) {
  (first, _) = play_out(Summit(Deal(number), :computer(ranks.0), opener, :cards), attempts[0])
  for change in 0..first.game.moves.size {
    if not first.can_try_again(change, :computer(ranks.1)) { continue }

    var resumed = copy first
    resumed.take_back(change, :computer(ranks.1))
    (summit, _) = play_out(resumed, attempts[1])
    point = turning_point.find(summit.game) else continue
    chapters = tell(summit)
    titles =
      List.filled_by(9, move => "{if move < change { ranks.0.title } else { ranks.1.title }}")

    // A threat is made by taking the second of its two pieces.
    made_at = try summit.game.moves.find_last_where(square => point.threat.held().has(square))
    if point.maker == :red {
      expect chapters[0].text.starts_with("The {titles[made_at]} needed")
      expect chapters[2].title == "What the {titles[made_at]} saw"
    } else {
      expect chapters[1].title == "What the {titles[point.move]} faced"
      expect Rank.all.all(
        it => chapters[1].text.contains(it.title) == (it.title == titles[point.move])
      )
    }

    expect chapters[4].text.starts_with("The {ranks.1.title} got three")
      == summit.game.position.has_won(:red)
  }
}

test "in every draw, a block is told as it really was, and a gaffe is never just in time" {
  set_time_limit(120s)

  expect check_every_draw(Summit(Deal(7), :friend, each(Side.blue, Side.red), :map)) == 46_080
}

// Returns how many draws there were.
fn check_every_draw(summit: Summit) -> Int {
  if summit.game.outcome() is some(outcome) {
    if outcome != :drawn { return 0 }
    check_block(summit)
    return 1
  }

  summit.game.position.free_squares().sum(square => {
    var next = copy summit
    expect next.pick(square)
    check_every_draw(next)
  })
}

fn check_block(summit: Summit) {
  game = summit.game
  move = turning_point.find(game)?.move else return
  chapters = tell(summit)
  side = game.mover(move)
  if chapters.any(chapter => chapter.text.contains("just in time")) {
    expect not judge(game.position_after(move), side, game.moves[move]).is_gaffe()
  }

  (blocker, maker) = (called(:friend, side), called(:friend, side.other()))
  (text, wins) = (chapters[1].text, winning_roads(summit, move))
  if any it in 0..9 {
    game.mover(it) != side and not winning_roads(summit, it).is_empty()
  } {
    expect text.contains("{blocker} took it, but {maker} could have won with")
  } else if wins.is_empty() {
    expect text.ends_with("{blocker} took it just in time.")
  } else {
    expect wins.any(
      road => text.ends_with("{blocker} took it, but could have won instead, with {road}.")
    )
  }
}

// The roads that would have won at once for the maker of this move.
fn winning_roads(summit: Summit, move: Int) -> List<Text> {
  before = summit.game.position_after(move)
  squares
    .filter(square => before.wins_with(summit.game.mover(move), square))
    .map(square => "{summit.deal.boards.roads[square].subject.road_name}")
}
