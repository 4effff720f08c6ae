// What perfect play can do from a position. This is only for proofs, and is never built.
import ./grid { Position, Side, Square }

pub spec fn free_count(position: Position) -> Int { position.owners.count(owner => owner is none) }

// It's this side's turn, and it can win whatever the other does.
pub spec fn has_sure_win(position: Position, side: Side) -> Bool {
  decreases free_count(position)

  any square: Square {
    position.is_free(square)
      and (position.wins_with(side, square)
        or is_doomed(position.after(side, square), side.other()))
  }
}

// It's this side's turn, and the other can win whichever square it takes.
pub spec fn is_doomed(position: Position, side: Side) -> Bool {
  decreases free_count(position)

  free_count(position) > 0 and every square: Square {
    if position.is_free(square) {
      not position.wins_with(side, square)
        and has_sure_win(position.after(side, square), side.other())
    }
  }
}

// After taking this square, the side has won, or else can't be forced to lose.
pub spec fn is_safe(position: Position, side: Side, square: Square) -> Bool {
  position.wins_with(side, square) or not has_sure_win(position.after(side, square), side.other())
}

pub proof fn a_move_fills_a_square(position: Position, side: Side, square: Square) {
  require position.is_free(square)
  claim free_count(position.after(side, square)) == free_count(position) - 1 >= 0
}

pub proof fn the_doomed_have_no_sure_win(position: Position, side: Side) {
  claim not (is_doomed(position, side) and has_sure_win(position, side))
  decreases free_count(position)

  prove every square: Square {
    if position.is_free(square) {
      not (is_doomed(position.after(side, square), side.other())
        and has_sure_win(position.after(side, square), side.other()))
    }
  } by {
    the_doomed_have_no_sure_win(position.after(side, square), side.other())
  }
}

// A threat that's left open is a sure win, so where there's a safe move, it's the block.
pub proof fn only_a_block_is_safe(position: Position, side: Side, gap: Square, square: Square) {
  require position.wins_with(side.other(), gap) and position.is_free(square) and square != gap
  claim has_sure_win(position.after(side, square), side.other())

  prove position.after(side, square).wins_with(side.other(), gap)
}
