// What the picture has to show, whichever form it's in.
import ./deal { Deal }
import ./game { Outcome }
import ./grid { Line, Position, Side, Square, lines }
import ./summit { Opponent, Summit }

pub data Scene {
  deal: Deal,
  opponent: Opponent,
  position: Position,
  // The sets that are picked out, while the rest of the board is dimmed.
  lit: List<Line>,
  is_playable: Bool = false,
  // In a debrief, the move that's about to be made, and the pieces that are offered instead.
  next_move: Move? = none,
  offered: List<Square> = [],
}

pub data Move { maker: Side, square: Square }

// The summit as it stands, with any winning set lit.
pub fn scene_of(summit: Summit) -> Scene {
  claim identical(result.deal, summit.deal) and result.position == summit.game.position
  claim result.opponent == summit.opponent and not result.is_playable
  claim every line: Line {
    result.lit.has(line) == any side: Side {
      summit.game.outcome() == Outcome.won(side) and result.position.holds_line(side, line)
    }
  }

  position = summit.game.position
  Scene { deal: summit.deal, opponent: summit.opponent, position, lit: position.full_lines() }
}

// Whether this square's card or road can be claimed now.
pub fn Scene.is_open(self, square: Square) -> Bool { @is_playable and @position.is_free(square) }

pub fn Scene.is_lit(self, square: Square) -> Bool { @lit.any(line => lines[line].has(square)) }

pub fn Scene.is_dim(self, square: Square) -> Bool { not @lit.is_empty() and not @is_lit(square) }

// Whether this square's piece is edged in gold, as one that should have been taken.
pub fn Scene.is_wanted(self, square: Square) -> Bool {
  claim if @lit.is_empty() { result == @offered.has(square) }

  @offered.has(square) or (@is_lit(square) and @position.is_free(square))
}

// The side that's about to take this square's piece, in a debrief.
pub fn Scene.taker(self, square: Square) -> Side? {
  move = try @next_move
  if move.square == square { move.maker } else { none }
}
