// What the page says about a summit.
import ./boards { Card, Road }
import ./grid { Side }
import ./summit { Board, Summit }

// Joins words as in "cold, late and damp".
pub fn listed(words: [Text]) -> Text {
  last = words.last() else return ""
  if words.size == 1 { last } else { "{words[..words.size - 1].join(", ")} and {last}" }
}

pub fn complaint(card: Card) -> Text {
  "Your {card.subject.name} is {listed(card.grievances.map(grievance => "{grievance.name}"))}"
}

pub fn directions(road: Road) -> Text {
  "{road.subject.road_name}, serving {listed(road.towns.map(town => "{town.title}"))}"
}

pub table goal(board: Board) -> Str {
  :cards => "Claim three cards that share a grievance."
  :map   => "Claim three roads that meet at a town."
}

// The word that's stamped on what a side holds.
pub table stamp(side: Side) -> Str {
  :blue => "yours"
  :red  => "theirs"
}

pub fn headline(summit: Summit) -> Text {
  match summit.game.outcome() {
    some(:won(:blue)) => "You win!"
    some(:won(:red)) => "The {summit.rank.title} wins."
    some(:drawn) => "A diplomatic draw."
    none if summit.awaits_rival() => "The {summit.rank.title} is thinking…"
    none => "Your move."
  }
}
