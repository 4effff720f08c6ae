// The two boards, and the check that they're the same game.
//
// The check goes by what an envoy can see, which is the grievances on the cards and the towns on
// the roads. It knows nothing of how the boards were made.
import ./grid { Position, Side, Square, are_different, are_in_line, squares }
import ./phrasebook { Grievance, Subject, Town }

pub data Card { subject: Subject, grievances: List<Grievance> }

// Its towns are in the order that the road reaches them.
pub data Road { subject: Subject, towns: List<Town> }

pub fn share_a_grievance(a: Card, b: Card, c: Card) -> Bool {
  claim result == any grievance: Grievance {
    a.grievances.has(grievance) and b.grievances.has(grievance) and c.grievances.has(grievance)
  }

  a.grievances.any(grievance => b.grievances.has(grievance) and c.grievances.has(grievance))
}

pub fn meet_at_a_town(a: Road, b: Road, c: Road) -> Bool {
  claim result == any town: Town {
    a.towns.has(town) and b.towns.has(town) and c.towns.has(town)
  }

  a.towns.any(town => b.towns.has(town) and c.towns.has(town))
}

// A pair of boards that nobody has checked yet. The card and the road at the same index stand for
// that square, and so for each other.
pub data Draft { cards: [Card; 9], roads: [Road; 9] }

// A pair of boards that has passed the check. Only `verify` can make one.
pub type Boards { pub readonly cards: [Card; 9], pub readonly roads: [Road; 9] }
  claim subjects_match(@cards, @roads) and winning_sets_match(@cards, @roads)

// A card and a road have the same subject just when they stand for the same square.
spec fn subjects_match(cards: [Card; 9], roads: [Road; 9]) -> Bool {
  every a: Square {
    every b: Square { (cards[a].subject == roads[b].subject) == (a == b) }
  }
}

// Three cards win just when their roads do, and that's just when their squares are in line.
spec fn winning_sets_match(cards: [Card; 9], roads: [Road; 9]) -> Bool {
  every a: Square {
    every b: Square {
      every c: Square {
        if are_different(a, b, c) {
          share_a_grievance(cards[a], cards[b], cards[c]) == are_in_line(a, b, c)
            and meet_at_a_town(roads[a], roads[b], roads[c]) == are_in_line(a, b, c)
        }
      }
    }
  }
}

pub fn verify(draft: Draft) -> Boards? {
  claim (result is not none)
    == (subjects_match(draft.cards, draft.roads) and winning_sets_match(draft.cards, draft.roads))
  claim if result is some(boards) { boards.cards == draft.cards and boards.roads == draft.roads }

  if not draft.has_matching_subjects() or not draft.has_matching_sets() { return none }
  Boards { cards: draft.cards, roads: draft.roads }
}

fn Draft.has_matching_subjects(self) -> Bool {
  claim result == subjects_match(@cards, @roads)

  squares.all(a => squares.all(b => (@cards[a].subject == @roads[b].subject) == (a == b)))
}

fn Draft.has_matching_sets(self) -> Bool {
  claim result == winning_sets_match(@cards, @roads)

  squares.all(a => squares.all(b => squares.all(c => @agrees_on(a, b, c))))
}

fn Draft.agrees_on(self, a: Square, b: Square, c: Square) -> Bool {
  if not are_different(a, b, c) { return true }
  should_win = are_in_line(a, b, c)
  share_a_grievance(@cards[a], @cards[b], @cards[c]) == should_win
    and meet_at_a_town(@roads[a], @roads[b], @roads[c]) == should_win
}

pub proof fn each_card_has_exactly_one_road(boards: Boards, square: Square) {
  claim boards.roads.count(road => road.subject == boards.cards[square].subject) == 1
  claim boards.cards.count(card => card.subject == boards.roads[square].subject) == 1
}

spec fn holds_three(position: Position, side: Side, a: Square, b: Square, c: Square) -> Bool {
  are_different(a, b, c)
    and position.holds(side, a)
    and position.holds(side, b)
    and position.holds(side, c)
}

// The game is judged on the grid, which neither envoy sees. This says that the verdict is the one
// that each would reach from their own board.
pub proof fn neither_envoy_is_cheated(boards: Boards, position: Position, side: Side) {
  spec cards = boards.cards
  spec roads = boards.roads
  claim position.has_won(side) == any a: Square {
    any b: Square {
      any c: Square {
        holds_three(position, side, a, b, c) and share_a_grievance(cards[a], cards[b], cards[c])
      }
    }
  }

  claim position.has_won(side) == any a: Square {
    any b: Square {
      any c: Square {
        holds_three(position, side, a, b, c) and meet_at_a_town(roads[a], roads[b], roads[c])
      }
    }
  }
}
