import ./deal { Deal, Number }
import ./grid { Side, Square, lines, squares }
import ./phrasebook { Subject }
import ./rival { Rank }
import ./sample_games {
  Turn, against_the_consul, between_friends, draw_by_a_missed_win, draw_by_a_needless_block,
  named_in, play_on, play_out, usual_draw, usual_loss, usual_win,
}
import ./summit { Opponent }
import ./verdict { judge }

test "a threat that was missed on the cards is shown on the map" {
  chapters = tell(against_the_consul(usual_loss))
  expect chapters.map(chapter => chapter.form) == [:cards, :cards, :map, :grid, :grid]
  expect chapters.map(chapter => chapter.title) == [
    "Back to move 5",
    "What you faced",
    "What the Consul saw",
    "What the interpreter saw",
    "How it ended",
  ]
  expect chapters[0].text == "The Consul needed just one more. Can you spot it?"
  expect chapters[1].text
    == "The garden and the hotel are both ancient. So is the navy, which was still free."
      + " You took the coffee instead."
  expect chapters[2].text.ends_with(
    "Eden Walk and Palace Parade already ran into Old Timeless, and Gallant Quay was the only other way in."
  )
  expect chapters[4].text.starts_with("The Consul got three in a row.")
}

test "the story starts on the board where the threat was missed, whatever is showing now" {
  var summit = against_the_consul(usual_loss, board: :map)
  summit.swap_boards()
  chapters = tell(summit)
  expect chapters.map(chapter => chapter.form) == [:map, :map, :cards, :grid, :grid]
  expect chapters[1].text
    == "Eden Walk and Palace Parade both reach Old Timeless. So does Gallant Quay, which was"
      + " still free. You took Nectar Street instead."
  expect chapters[2].text.ends_with(
    "“ancient”, typed on the garden and the hotel, and there it was again on the navy."
  )
}

test "a winner sees their double threat as the rival had to face it" {
  chapters = tell(against_the_consul(usual_win))
  expect chapters[1].title == "What the Consul faced" and chapters[2].title == "What you saw"
  expect chapters[1].text
    == "Phoenix Road and Eden Walk both reach Little Hurry. So does Marvel Mile, which was still"
      + " free. Halcyon Drive would have won too, and the Consul couldn't take both."
  expect chapters.map(chapter => chapter.scene.lit) == [[], [0, 7], [0, 7], [0, 7], [0]]
}

test "a draw tells of a block" {
  chapters = tell(against_the_consul([:parrot, :navy, :castle, :garden, :coffee]))
  expect chapters[1].text
    == "The speech and the weather are both dull. So is the garden, which was still free."
      + " You took it just in time."
  expect chapters[4].text.starts_with("Every line was blocked")
}

test "a block that came after a win was passed up isn't said to be just in time" {
  chapters = tell(against_the_consul(draw_by_a_missed_win))
  expect chapters[0].title == "Back to move 8"
  expect chapters[1].text
    == "Eloquent Row and Halcyon Drive both reach Restful Green. So does Eden Walk, which was still"
      + " free. The Consul took it, but you could have won with Eden Walk at move 7."
}

test "a block that was made in place of a win is told with the piece that would have won" {
  chapters = tell(against_the_consul(draw_by_a_needless_block))
  expect chapters[0].title == "Back to move 7"
  expect chapters[1].text
    == "The weather and the navy are both wobbly. So is the coffee, which was still free."
      + " You took it, but could have won instead, with the railway."
}

test "the win that a blocker passed up is named on the board that they blocked on" {
  var summit = against_the_consul([:parrot, :speech, :garden])
  summit.swap_boards()
  expect tell(play_on(summit, [:coffee, :castle]))[1].text
    .ends_with("You took it, but could have won instead, with Marvel Mile.")
}

test "a rival who had nothing better to do still blocks just in time" {
  chapters = tell(against_the_consul(usual_draw))
  expect chapters[0].title == "Back to move 8"
  expect chapters[1].text.ends_with("The Consul took it just in time.")
}

test "a double threat isn't said to be hopeless when it could have been beaten to the win" {
  // Blue held the railway and the garden, so the parrot would have won.
  chapters = tell(against_the_consul([:hotel, :railway, :garden, :weather]))
  expect chapters[1].text
    == "The speech and the navy are both damp. So is the parrot, which was still free."
      + " The weather would have won too, but you could have won first, with the parrot."
  expect chapters[1].scene.lit == [6, 2]
}

test "a draw without a threat still shows all three boards" {
  summit = between_friends(
    [:parrot, :railway, :garden, :castle, :coffee, :navy, :hotel, :speech, :weather],
    board: :map,
  )
  chapters = tell(summit)
  expect chapters[0].title == "Not one threat"
  expect chapters.map(chapter => chapter.form) == [:map, :cards, :grid, :grid]
  expect chapters.all(chapter => chapter.scene.lit.is_empty())
}

test "after a swap in the middle of the game, the story starts on the board that was swapped to" {
  var summit = against_the_consul([:parrot, :railway])
  summit.swap_boards()
  chapters = tell(play_on(summit, [:coffee]))
  expect chapters.map(chapter => chapter.form) == [:map, :map, :cards, :grid, :grid]
  expect chapters[1].text.ends_with("You took Nectar Street instead.")
}

// Tries again from the move with this number, against another rank.
fn retried(first: [Subject], number: Int, rank: Rank, second: [Subject]) -> Summit {
  var summit = against_the_consul(first)
  summit.take_back(number - 1, :computer(rank))
  play_on(summit, second)
}

test "a threat stays with the rival who made it, and the win goes to the one who finished" {
  chapters = tell(retried(usual_loss, 5, :attache, [:coffee]))
  expect chapters[0].title == "Back to move 5" and chapters[2].title == "What the Consul saw"
  expect chapters[0].text == "The Consul needed just one more. Can you spot it?"
  expect chapters[4].text.starts_with("The Attaché got three in a row.")
}

test "a rival who takes over is named for a threat of their own" {
  chapters = tell(retried(usual_loss, 5, :ambassador, [:navy, :castle]))
  expect chapters[0].title == "Back to move 7" and chapters[2].title == "What the Ambassador saw"
  expect chapters[0].text.starts_with("The Ambassador needed just one more.")
}

test "a threat is answered by the rival who had to answer it, whoever began or finished" {
  missed = tell(retried(usual_loss, 3, :attache, [:railway, :garden]))
  expect missed[1].title == "What the Attaché faced"
  expect missed[1].text.ends_with("The Attaché took Nectar Street instead.")

  blocked = tell(retried(draw_by_a_missed_win, 9, :attache, [:railway]))
  expect blocked[1].title == "What the Consul faced"
  expect blocked[1].text.contains("The Consul took it, but you could have won")
}

test "whoever opens and however they swap, the story is about the right board, envoy and pieces" (
  number: Number,
  opponent: Opponent,
  opener: Side,
  first: Board,
  turns: [Turn; 9],
) {
  deal = Deal(number)
  (summit, stood) = play_out(Summit(deal, opponent, opener, first), turns)
  chapters = tell(summit)
  point = turning_point.find(summit.game) else return

  facing = if point.move % 2 == 0 { opener } else { opener.other() }
  is_across = facing == :red and opponent != :friend
  showing = stood[point.move].showing
  faced = if is_across { showing.other() } else { showing }
  expect chapters[..3].map(chapter => chapter.form.name)
    == [faced.name, faced.name, faced.other().name]
  expect chapters[..3].map(chapter => chapter.title) == [
    "Back to move {point.move + 1}",
    "What {called(opponent, facing)} faced",
    "What {called(opponent, facing.other())} saw",
  ]

  expect chapters[0].text.starts_with(
    sentence("{called(opponent, facing.other())} needed just one more")
  )
  answer = match point.fate {
    :lost(:missed) => "took"
    :lost(:doubled(_)) => "couldn't take both"
    :lost(:beatable(_, _)) => "could have won first"
    :blocked(:in_time) => "took it just in time"
    :blocked(:needless(_)) => "took it, but could have won instead"
    :blocked(:spared(_, _)) => "took it, but {called(opponent, facing.other())} could have won"
  }

  expect chapters[1].text.lower_ascii()
    .contains("{called(opponent, facing)} {answer}".lower_ascii())

  line = lines[point.threat.line]
  also: List<Square> = match point.fate {
    :lost(:missed) => [summit.game.moves[point.move]]
    :lost(:doubled(second)) => [second.gap]
    :lost(:beatable(second, win)) => [second.gap, win]
    :blocked(:in_time) => []
    :blocked(:needless(win) | :spared(_, win)) => [win]
  }

  expect named_in(chapters[1].text, deal, faced)
    == squares.filter(it => line.has(it) or also.has(it))
  expect named_in(chapters[2].text, deal, faced.other()) == line[..]
  expect named_in(chapters[1].text, deal, faced.other()).is_empty()
  expect named_in(chapters[2].text, deal, faced).is_empty()

  grievance = try deal.boards.cards[line[0]].grievances.first_where(
    it => line.all(square => deal.boards.cards[square].grievances.has(it))
  )
  expect chapters[1].text.contains(
    if faced == :cards { "both {grievance.name}." } else { "both reach {grievance.town.title}." }
  )
  expect chapters[2].text.contains("“{grievance.name}”")
    and chapters[2].text.contains(grievance.town.title)
  if summit.game.outcome() is some(:won(_)) {
    expect chapters[4].text.starts_with(
      sentence("{called(opponent, facing.other())} got three in a row")
    )
  }
}

test "wherever the rival changes, the story credits the threat, its answer and the win rightly" (
  number: Number,
  ranks: (Rank, Rank),
  opener: Side,
  attempts: [[Turn; 9]; 2],
) {
  (first, _) = play_out(Summit(Deal(number), :computer(ranks.0), opener, :cards), attempts[0])
  for change in 0..first.game.moves.size {
    if not first.can_try_again(change, :computer(ranks.1)) { continue }

    var resumed = copy first
    resumed.take_back(change, :computer(ranks.1))
    (summit, _) = play_out(resumed, attempts[1])
    point = turning_point.find(summit.game) else continue
    chapters = tell(summit)
    titles =
      List.filled_by(9, move => "{if move < change { ranks.0.title } else { ranks.1.title }}")

    // A threat is made by taking the second of its two pieces.
    made_at = try summit.game.moves.find_last_where(square => point.threat.held().has(square))
    if point.threatener == :red {
      expect chapters[0].text.starts_with("The {titles[made_at]} needed")
      expect chapters[2].title == "What the {titles[made_at]} saw"
    } else {
      expect chapters[1].title == "What the {titles[point.move]} faced"
      expect Rank.all.all(
        it => chapters[1].text.contains(it.title) == (it.title == titles[point.move])
      )
    }

    expect chapters[4].text.starts_with("The {ranks.1.title} got three")
      == summit.game.position.has_won(:red)
  }
}

test "in every draw, a block is told as it really was, and a gaffe is never just in time" {
  set_time_limit(120s)

  expect check_every_draw(Summit(Deal(7), :friend, each(Side.blue, Side.red), :map)) == 46_080
}

// Returns how many draws there were.
fn check_every_draw(summit: Summit) -> Int {
  if summit.game.outcome() is some(outcome) {
    if outcome != :drawn { return 0 }
    check_block(summit)
    return 1
  }

  summit.game.position.free_squares().sum(square => {
    var next = copy summit
    expect next.pick(square)
    check_every_draw(next)
  })
}

fn check_block(summit: Summit) {
  game = summit.game
  move = turning_point.find(game)?.move else return
  chapters = tell(summit)
  side = game.mover(move)
  if chapters.any(chapter => chapter.text.contains("just in time")) {
    expect not judge(game.position_after(move), side, game.moves[move]).is_gaffe()
  }

  (defender, threatener) = (called(:friend, side), called(:friend, side.other()))
  (text, wins) = (chapters[1].text, winning_roads(summit, move))
  if any it in 0..9 {
    game.mover(it) != side and not winning_roads(summit, it).is_empty()
  } {
    expect text.contains("{defender} took it, but {threatener} could have won with")
  } else if wins.is_empty() {
    expect text.ends_with("{defender} took it just in time.")
  } else {
    expect wins.any(
      road => text.ends_with("{defender} took it, but could have won instead, with {road}.")
    )
  }
}

// The roads that would have won at once for the maker of this move.
fn winning_roads(summit: Summit, move: Int) -> List<Text> {
  before = summit.game.position_after(move)
  squares
    .filter(square => before.wins_with(summit.game.mover(move), square))
    .map(square => "{summit.deal.boards.roads[square].subject.road_name}")
}
