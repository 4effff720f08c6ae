import ./deal { Deal, Number }
import ./form { Form }
import ./grid { Side }
import ./sample_games {
  Turn, against_the_consul, between_friends, draw_by_a_missed_win, named_in, play_out, usual_loss,
}
import ./summit { Board, Opponent, Summit }

fn said_at(debrief: Debrief, number: Int) -> Text {
  var turned = copy debrief
  turned.turn_to(number - 1)
  remarks(turned)
}

fn gaffe_numbers(debrief: Debrief) -> List<Int> {
  List.filled_by(debrief.verdicts.size, i => i + 1).filter(n => debrief.verdicts[n - 1].is_gaffe())
}

test "a loss opens at the move that lost it, and every move has its verdict" {
  debrief = Debrief(against_the_consul(usual_loss), :cards)
  expect title(debrief) == "Move 3, by you" and gaffe_numbers(debrief) == [2, 3]
  expect List.filled_by(6, i => said_at(debrief, i + 1)) == [
    "You took the parrot, which was no gaffe. With perfect play, the prospect was still a draw.",
    "The Consul took the hotel, a gaffe that turned a draw into a loss."
      + " The speech would have kept the draw.",
    "You took the railway, a gaffe that turned a win into a loss."
      + " The garden, the speech or the weather would have kept the win.",
    "The Consul took the garden, which was no gaffe."
      + " With perfect play, the prospect was still a win.",
    "You took the coffee, which was no gaffe. With perfect play, the prospect was still a loss.",
    "The Consul took the navy, which was no gaffe. It ended the game with a win.",
  ]
}

test "the map has the roads' names, and the grid has the cards'" {
  summit = against_the_consul(usual_loss)
  expect remarks(Debrief(summit, :map))
    == "You took Marvel Mile, a gaffe that turned a win into a loss."
      + " Eden Walk, Eloquent Row or Halcyon Drive would have kept the win."
  expect remarks(Debrief(summit, :grid)) == remarks(Debrief(summit, :cards))
}

test "a draw opens at the win that was thrown away" {
  debrief = Debrief(against_the_consul(draw_by_a_missed_win), :cards)
  expect title(debrief) == "Move 7, by you" and gaffe_numbers(debrief) == [2, 7]
  expect remarks(debrief)
    == "You took the castle, a gaffe that turned a win into a draw."
      + " The garden would have won at once, and so kept the win."
  expect said_at(debrief, 2)
    .ends_with(" The garden, the navy, the parrot or the weather would have kept the draw.")
}

test "a game without a gaffe opens at move 1, and says so there" {
  debrief = Debrief(
    between_friends([
      :speech, :parrot, :garden, :weather, :castle, :hotel, :railway, :coffee, :navy,
    ]),
    :cards,
  )
  expect title(debrief) == "Move 1, by Blue" and gaffe_numbers(debrief).is_empty()
  expect remarks(debrief).starts_with("Both envoys were flawless. Blue took the speech,")
  expect said_at(debrief, 9)
    == "Blue took the navy, which was no gaffe. It ended the game with a draw."
}

test "a win that was passed up is named, though it was no gaffe" {
  debrief = Debrief(
    between_friends([
      :parrot, :hotel, :speech, :navy, :garden, :castle, :coffee, :railway, :weather,
    ]),
    :cards,
  )
  expect title(debrief) == "Move 2, by Red" and gaffe_numbers(debrief) == [2]
  expect said_at(debrief, 7)
    == "Blue took the coffee, which was no gaffe. With perfect play, the prospect was still a win."
      + " The railway or the weather would have won at once."
}

test "a gaffe tells the pieces that won at once from those that would have won later" {
  // Blue holds the parrot and the speech, and takes the hotel when the navy would have won.
  debrief = Debrief(
    between_friends([
      :parrot, :railway, :speech, :castle, :hotel, :navy, :coffee, :garden, :weather,
    ]),
    :cards,
  )
  expect said_at(debrief, 5)
    == "Blue took the hotel, a gaffe that turned a win into a draw."
      + " The garden, the navy or the weather would have kept the win."
      + " The navy would have won at once."
}

test "in any game and view, the words name just the verdict's pieces, and keep the secret" (
  number: Number,
  opponent: Opponent,
  opener: Side,
  form: Form,
  turns: [Turn; 9],
) {
  set_time_limit(120s)

  deal = Deal(number)
  (summit, _) = play_out(Summit(deal, opponent, opener, :cards), turns)
  board: Board = if form == :map { :map } else { :cards }
  debrief = Debrief(summit, form)
  for move, verdict in debrief.verdicts {
    text = said_at(debrief, move + 1)
    parts = text.split_text(". ").list()
    named = [" took ", " kept the ", " at once"].map(
      phrase => named_in(parts.filter(it => it.contains(phrase)).join(". "), deal, board)
    )
    expect named == [[summit.game.moves[move]], verdict.offered, verdict.missed_wins]
    expect named_in(text, deal, board.other()).is_empty()
    expect text.contains(", a gaffe") == verdict.is_gaffe()
    expect text.contains("flawless") == (move == 0 and gaffe_numbers(debrief).is_empty())
    expect not ["grid", "square", " line", " row", "nought"].any(word => text.contains(word))
  }
}
