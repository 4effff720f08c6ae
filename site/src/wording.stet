// What the page says about a summit.
import ./boards { Card, Road }
import ./deal { Deal }
import ./grid { Line, Side, Square, lines }
import ./phrasebook { Grievance, Town }
import ./summit { Board, Opponent, Summit }

// Joins words as in "cold, late and damp".
pub fn listed(words: [Text], joiner: Str = "and") -> Text {
  last = words.last() else return ""
  if words.size == 1 { last } else { "{words[..words.size - 1].join(", ")} {joiner} {last}" }
}

pub fn complaint(card: Card) -> Text {
  "Your {card.subject.name} is {listed(card.grievances.map(grievance => "{grievance.name}"))}"
}

// What's said in claiming a square, in the language of one board.
pub fn speech(deal: Deal, square: Square, board: Board) -> Text {
  // Each board's words name the counterpart of that square's piece on the other board.
  claim match board {
    :cards => result.starts_with("Your {deal.boards.roads[square].subject.name} is ")
    :map => result.ends_with(" is {deal.boards.cards[square].subject.road_name}!")
  }

  card = deal.boards.cards[square]

  // The virtues go in the card's order, so that each can be matched with its grievance.
  virtues = card.grievances.map(grievance => "{grievance.town.virtue}")
  match board {
    :cards => "{complaint(card)}."
    :map => "How {listed(virtues)} is {deal.boards.roads[square].subject.road_name}!"
  }
}

pub fn directions(road: Road) -> Text {
  "{road.subject.road_name}, serving {listed(road.towns.map(town => "{town.title}"))}"
}

table goal(board: Board) -> Str {
  :cards => "Claim three cards that share a grievance."
  :map   => "Claim three roads that meet at a town."
}

// What the interpreter tells the envoy at the page.
pub fn aside(summit: Summit) -> Text {
  if summit.game.is_over() {
    return "My work is done, so I can tell you a secret. Neither of you saw the real board."
  }

  advice = match summit.showing {
    :cards => "Be as rude as you like. Your rival has a map, and hears only compliments."
    :map => "Be as charming as you like. Your rival has cards, and hears only complaints."
  }

  if summit.opponent == :friend {
    "{advice} Look away while they play!"
  } else {
    "{advice} Swap boards whenever you wish."
  }
}

// What a side is called in the minutes.
pub fn name(opponent: Opponent, side: Side) -> Text {
  match opponent {
    :computer(rank) => if side == :blue { "You" } else { rank.title }
    :friend => if side == :blue { "Blue" } else { "Red" }
  }
}

// What a side is called in the middle of a sentence.
pub fn called(opponent: Opponent, side: Side) -> Text {
  if opponent == :friend { return name(opponent, side) }
  if side == :blue { "you" } else { "the {name(opponent, side)}" }
}

// What the maker of a move is called, whoever has come to the table since.
pub fn maker_of(summit: Summit, move: Int) -> Text {
  require 0 <= move < summit.game.moves.size
  claim if summit.seated[move] is :computer(rank) and summit.game.mover(move) == :red {
    result == "the {rank.title}"
  }

  called(summit.seated[move], summit.game.mover(move))
}

// The word that's stamped on what a side holds.
pub fn stamp(opponent: Opponent, side: Side) -> Text {
  if opponent == :friend { side.name } else if side == :blue { "yours" } else { "theirs" }
}

pub fn headline(summit: Summit) -> Text {
  mover = called(summit.opponent, summit.game.turn())
  match summit.game.outcome() {
    some(:won(side)) => "{capitalized(called(summit.opponent, side))} won!"
    some(:drawn) => "A diplomatic draw."
    none if summit.opponent == :friend => "{mover}'s move."
    none if summit.awaits_rival() => "{capitalized(mover)} is thinking…"
    none => "Your move."
  }
}

// What to aim for, or else why the game is over.
pub fn explanation(summit: Summit) -> Text {
  if not summit.game.is_over() { return goal(summit.showing) }
  line = summit.game.position.full_lines().first()
    else return "Everything has been said, and nobody holds a set of three."
  sentence(what_joins(summit.deal, lines[line], line, summit.showing))
}

pub fn piece_name(deal: Deal, square: Square, board: Board) -> Text {
  claim match board {
    :cards => result == "the {deal.boards.roads[square].subject.name}"
    :map => result == deal.boards.cards[square].subject.road_name
  }

  match board {
    :cards => "the {deal.boards.cards[square].subject.name}"
    :map => deal.boards.roads[square].subject.road_name
  }
}

// Says what two or three squares of a line have in common on one board.
pub fn what_joins(deal: Deal, squares: [Square], line: Line, board: Board) -> Text {
  // It ends on a grievance that's really on all those cards, or a town on all those roads.
  claim if every square in squares { lines[line].has(square) } {
    match board {
      :cards => any grievance: Grievance {
        result.ends_with(" {grievance.name}")
          and every square in squares { deal.boards.cards[square].grievances.has(grievance) }
      }
      :map => any town: Town {
        result.ends_with(" {town.title}")
          and every square in squares { deal.boards.roads[square].towns.has(town) }
      }
    }
  }

  names = listed(squares.map(square => piece_name(deal, square, board)))
  all = if squares.size == 2 { "both" } else { "all" }
  match board {
    :cards => "{names} are {all} {deal.grievances[line].name}"
    :map => "{names} {all} reach {deal.town(line).title}"
  }
}

pub fn sentence(words: Str) -> Text { "{capitalized(words)}." }

fn capitalized(words: Str) -> Text { "{words[..1].upper_ascii()}{words[1..]}" }
