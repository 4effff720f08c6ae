// Judges a move against perfect play. It's only shown the grid, so it's the same in every view.
import ./foresight { has_sure_win, is_doomed, is_safe }
import ./grid { Position, Side, Square }
import ./rival { most_turns }

// What an envoy would get if both played perfectly.
pub table Prospect | worth: Int {
  loss             | -1
  draw             | 0
  win              | 1
}

pub data Verdict {
  // The maker's prospect on each side of the move.
  before: Prospect,
  after: Prospect,
  // For a gaffe, the squares that would have kept the prospect.
  offered: List<Square>,
  // The squares that would have won at once, unless the move did.
  missed_wins: List<Square>,
}

pub fn Verdict.is_gaffe(self) -> Bool {
  claim result == ((@before, @after) is (:win, :draw) | (:win, :loss) | (:draw, :loss))

  @after.worth < @before.worth
}

// The prospect of the side whose turn it is.
spec fn prospect(position: Position, side: Side) -> Prospect {
  if has_sure_win(position, side) { return :win }
  if is_doomed(position, side) { :loss } else { :draw }
}

// Its prospect once it has taken the square, when it's the other side's turn.
spec fn prospect_after(position: Position, side: Side, square: Square) -> Prospect {
  if position.wins_with(side, square) { return :win }
  match prospect(position.after(side, square), side.other()) {
    :win => :loss
    :draw => :draw
    :loss => :win
  }
}

pub spec fn is_fair(verdict: Verdict, position: Position, side: Side, taken: Square) -> Bool {
  verdict.before == prospect(position, side)
    and verdict.after == prospect_after(position, side, taken)
    and every square: Square {
      verdict.offered.has(square)
        == (verdict.is_gaffe()
          and position.is_free(square)
          and prospect_after(position, side, square) == verdict.before)
    }
    and every square: Square {
      verdict.missed_wins.has(square)
        == (position.wins_with(side, square) and not position.wins_with(side, taken))
    }
}

pub fn judge(position: Position, side: Side, taken: Square) -> Verdict {
  require position.is_free(taken)
  claim is_fair(result, position, side, taken)

  // Nobody is blamed for a win, or when there was nothing better to do.
  claim if position.wins_with(side, taken) or is_doomed(position, side) { not result.is_gaffe() }
  claim result.is_gaffe() == not result.offered.is_empty()

  // The advice is never the same mistake, or a way to lose.
  claim every square in result.offered { square != taken and is_safe(position, side, square) }

  (before, after) = (best_prospect(position, side), prospect_of_taking(position, side, taken))
  Verdict {
    before,
    after,
    offered: if after == before { [] } else { squares_giving(position, side, before) },
    missed_wins: if position.wins_with(side, taken) { [] } else { position.winning_squares(side) },
  }
}

fn best_prospect(position: Position, side: Side) -> Prospect {
  proved require any square: Square { position.is_free(square) }
  claim result == prospect(position, side)

  // It's the best that any move can do.
  claim can_give(position, side, result)
  claim every square: Square {
    if position.is_free(square) { prospect_after(position, side, square).worth <= result.worth }
  }

  proof a_prospect_is_that_of_the_best_move(position, side)
  if not squares_giving(position, side, :win).is_empty() { return :win }
  if squares_giving(position, side, :draw).is_empty() { :loss } else { :draw }
}

spec fn can_give(position: Position, side: Side, wanted: Prospect) -> Bool {
  any square: Square {
    position.is_free(square) and prospect_after(position, side, square) == wanted
  }
}

proof fn a_prospect_is_that_of_the_best_move(position: Position, side: Side) {
  require any square: Square { position.is_free(square) }
  claim has_sure_win(position, side) == can_give(position, side, :win)
  claim is_doomed(position, side)
    == not (can_give(position, side, :win) or can_give(position, side, :draw))

  prove every square: Square {
    not (is_doomed(position.after(side, square), side.other())
      and has_sure_win(position.after(side, square), side.other()))
  } by {
    foresight.the_doomed_have_no_sure_win(position.after(side, square), side.other())
  }
}

fn squares_giving(position: Position, side: Side, wanted: Prospect) -> List<Square> {
  claim every square: Square {
    result.has(square)
      == (position.is_free(square) and prospect_after(position, side, square) == wanted)
  }

  claim result.is_empty() == not can_give(position, side, wanted)

  position.free_squares().filter(square => prospect_of_taking(position, side, square) == wanted)
}

fn prospect_of_taking(position: Position, side: Side, square: Square) -> Prospect {
  proved require position.is_free(square)
  claim result == prospect_after(position, side, square)

  next = position.after(side, square)
  proof foresight.the_doomed_have_no_sure_win(next, side.other())
  if rival.forces_win(position, side, square, most_turns) { return :win }
  if rival.can_force_win(next, side.other(), most_turns) { :loss } else { :draw }
}
