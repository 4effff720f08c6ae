// Finds the threat that a finished game turned on.
import ./foresight { has_sure_win, is_doomed }
import ./game { Game, Outcome }
import ./grid { Line, Position, Side, Square, line_numbers, lines }
import ./verdict { judge }

// One side holds all of the line but the gap, which is free.
pub data Threat { line: Line, gap: Square }

pub fn Threat.held(self) -> List<Square> {
  claim every square: Square {
    result.has(square) == (lines[@line].has(square) and square != @gap)
  }

  lines[@line].filter(square => square != @gap)
}

spec fn is_threat(threat: Threat, side: Side, position: Position) -> Bool {
  lines[threat.line].has(threat.gap) and every square in lines[threat.line] {
    position.owners[square] == if square == threat.gap { none } else { some(side) }
  }
}

pub type Fate =
  // It could have been blocked, and wasn't.
  | missed
  // It came with a second threat, and no move could save the game.
  | doubled(Threat)
  // It came with a second threat, but whoever faced them could have won first.
  | beatable(second: Threat, win: Square)
  // It was blocked in time. Its maker never had a win to take, and its blocker had none just then.
  | blocked
  // Its maker never had a win to take, but its blocker could have won instead.
  | needlessly_blocked(win: Square)
  // It was blocked, but its maker passed up a win at this move.
  | spared(move: Int, win: Square)

// `move` is the move that had to answer the threat, counting from 0.
pub data TurningPoint { move: Int, maker: Side, threat: Threat, fate: Fate }

pub fn TurningPoint.threats(self) -> List<Threat> {
  match @fate {
    :doubled(second) | :beatable(second, _) => [@threat, second]
    :missed | :blocked | :needlessly_blocked(_) | :spared(_, _) => [@threat]
  }
}

// The threat stood on the board just before the move, and was the other side's. Its fate is what
// really became of it.
pub spec fn is_true_of(point: TurningPoint, game: Game) -> Bool {
  if not (0 <= point.move < game.moves.size) { return false }

  before = game.position_after(point.move)
  gap = point.threat.gap
  won_there = game.outcome() == Outcome.won(point.maker)
    and point.move == game.moves.size - 2
    and game.moves[point.move + 1] == gap
  blocked_there = game.outcome() == Outcome.drawn and game.moves[point.move] == gap
  point.maker != game.mover(point.move)
    and is_threat(point.threat, point.maker, before)
    and match point.fate {
      :missed => won_there
        and every square: Square { before.wins_with(point.maker, square) == (square == gap) }
      :doubled(second) => won_there
        and is_threat(second, point.maker, before)
        and second.gap != gap
        and is_doomed(before, game.mover(point.move))
      :beatable(second, win) => won_there
        and is_threat(second, point.maker, before)
        and second.gap != gap
        and could_have_won(game, game.mover(point.move), point.move, win)
      :blocked => blocked_there
        and never_had_a_win(game, point.maker)
        and every square: Square { not before.wins_with(game.mover(point.move), square) }
      :needlessly_blocked(win) => blocked_there
        and never_had_a_win(game, point.maker)
        and could_have_won(game, game.mover(point.move), point.move, win)
      :spared(move, win) => blocked_there and could_have_won(game, point.maker, move, win)
    }
}

// The move was this side's, and the square would have won them the game.
spec fn could_have_won(game: Game, side: Side, move: Int, square: Square) -> Bool {
  0 <= move < game.moves.size
    and game.mover(move) == side
    and game.position_after(move).wins_with(side, square)
}

spec fn never_had_a_win(game: Game, side: Side) -> Bool {
  every move in 0..game.moves.size {
    every square: Square { not could_have_won(game, side, move, square) }
  }
}

spec fn was_quiet(game: Game) -> Bool {
  every move in 0..game.moves.size {
    every side: Side {
      every threat: Threat { not is_threat(threat, side, game.position_after(move)) }
    }
  }
}

// It's none for a game that isn't over, or a draw in which nobody ever threatened to win.
pub fn find(game: Game) -> TurningPoint? {
  claim if result is some(point) { is_true_of(point, game) }
  claim if result is none and game.is_over() { game.outcome() == Outcome.drawn and was_quiet(game) }

  match try game.outcome() {
    :won(_) => last_chance(game)
    :drawn => closest_call(game)
  }
}

// The story praises a block that's in time, so the debrief mustn't blame it.
pub proof fn a_timely_block_is_no_gaffe(game: Game, point: TurningPoint) {
  require is_true_of(point, game) and point.fate == :blocked
  claim not judge(game.position_after(point.move), game.mover(point.move), game.moves[point.move])
    .is_gaffe()

  before = game.position_after(point.move)
  side = game.mover(point.move)
  gap = point.threat.gap

  // Any other move loses, so there was nothing better to do.
  prove every square: Square {
    if before.is_free(square) and square != gap { not foresight.is_safe(before, side, square) }
  } by {
    foresight.only_a_block_is_safe(before, side, gap, square)
  }
}

fn last_chance(game: Game) -> TurningPoint? {
  proved require game.outcome() is some(:won(_))
  claim result is some(point) and is_true_of(point, game)

  move = game.moves.size - 2
  maker = game.mover(move).other()
  winning_square = game.moves[move + 1]
  before = game.position_after(move)
  threats = threats_by(maker, before)
  threat = try threats.first_where(it => it.gap == winning_square)
  second = threats.first_where(it => it.gap != winning_square)

  prove not before.has_won(maker)
  prove every gap: Square {
    if before.wins_with(maker, gap) {
      any it in threats { it.gap == gap }
    }
  } by {
    a_winning_square_is_a_gap(before, maker, gap)
  }

  TurningPoint {
    move,
    maker,
    threat,
    fate: if second is some(other) { fate_of_pair(before, maker, threat, other) } else { :missed },
  }
}

fn fate_of_pair(position: Position, maker: Side, first: Threat, second: Threat) -> Fate {
  proved require position.wins_with(maker, first.gap) and position.wins_with(maker, second.gap)
  proved require first.gap != second.gap
  claim match result {
    :doubled(other) => other == second and is_doomed(position, maker.other())
    :beatable(other, win) => other == second and position.wins_with(maker.other(), win)
    else => false
  }

  if position.winning_squares(maker.other()).first() is some(win) { return :beatable(second, win) }

  // Whichever square is taken, one of the two gaps is still open.
  prove maker.other().other() == maker
  prove every square: Square {
    if position.is_free(square) { has_sure_win(position.after(maker.other(), square), maker) }
  } by {
    gap = if square == first.gap { second.gap } else { first.gap }
    foresight.only_a_block_is_safe(position, maker.other(), gap, square)
  }

  :doubled(second)
}

fn fate_of_block(game: Game, maker: Side, before: Position) -> Fate {
  claim match result {
    :blocked => never_had_a_win(game, maker)
      and every square: Square { not before.wins_with(maker.other(), square) }
    :needlessly_blocked(win) =>
      never_had_a_win(game, maker) and before.wins_with(maker.other(), win)
    :spared(move, win) => could_have_won(game, maker, move, win)
    else => false
  }

  for move in 0..game.moves.size {
    if game.mover(move) == maker
        and game.position_after(move).winning_squares(maker).first() is some(win) {
      return :spared(move, win)
    }
  }

  if before.winning_squares(maker.other()).first() is some(win) {
    :needlessly_blocked(win)
  } else {
    :blocked
  }
}

// The ninth move is no choice at all, so an earlier block makes a better story. So does a threat
// by red, which is the rival.
fn closest_call(game: Game) -> TurningPoint? {
  proved require game.outcome() == Outcome.drawn
  claim if result is some(point) { is_true_of(point, game) } else { was_quiet(game) }

  var blocks = List<TurningPoint>()
  for move, square in game.moves {
    invariant every block in blocks { is_true_of(block, game) }
    invariant if blocks.is_empty() {
      every earlier in 0..move { not is_block(game, earlier) }
    }

    maker = game.mover(move).other()
    before = game.position_after(move)
    if threats_by(maker, before).first_where(it => it.gap == square) is some(threat) {
      blocks.push(TurningPoint { move, maker, threat, fate: fate_of_block(game, maker, before) })
    }
  }

  prove every move in 0..game.moves.size {
    every side: Side {
      every threat: Threat {
        if blocks.is_empty() { not is_threat(threat, side, game.position_after(move)) }
      }
    }
  } by {
    if is_threat(threat, side, game.position_after(move)) {
      a_draw_blocks_every_threat(game, move, side, threat)
    }
  }

  blocks.max_by(block => (block.move < 8, block.maker == :red, block.move))
}

fn threats_by(side: Side, position: Position) -> List<Threat> {
  claim every threat: Threat { result.has(threat) == is_threat(threat, side, position) }

  line_numbers.filter_map(line => threat_on(line, side, position))
}

fn threat_on(line: Line, side: Side, position: Position) -> Threat? {
  claim if result is some(threat) { threat.line == line and position.wins_with(side, threat.gap) }
  claim every gap: Square {
    (result == Threat { line, gap }) == is_threat(Threat { line, gap }, side, position)
  }

  gap = try lines[line].first_where(square => position.is_free(square))
  if position.after(side, gap).holds_line(side, line) { Threat { line, gap } } else { none }
}

proof fn a_winning_square_is_a_gap(position: Position, side: Side, gap: Square) {
  require position.wins_with(side, gap) and not position.has_won(side)
  claim any line: Line { is_threat(Threat { line, gap }, side, position) }
}

spec fn is_block(game: Game, move: Int) -> Bool {
  0 <= move < game.moves.size and any line: Line {
    is_threat(
      Threat { line, gap: game.moves[move] },
      game.mover(move).other(),
      game.position_after(move),
    )
  }
}

proof fn a_draw_blocks_every_threat(game: Game, move: Int, side: Side, threat: Threat) {
  require game.outcome() == Outcome.drawn and 0 <= move < game.moves.size
  require is_threat(threat, side, game.position_after(move))
  claim any later in 0..game.moves.size { is_block(game, later) }

  // A draw fills the grid, so someone took the gap, and the threat stood until they did.
  prove game.moves.has(threat.gap)

  if game.moves.find(threat.gap) is some(later) {
    prove every square in lines[threat.line] {
      if square != threat.gap {
        game.moves[..later].has(square) and game.position.holds(side, square)
      }
    }

    prove is_threat(threat, side, game.position_after(later))

    // Had its maker taken it, they'd have won.
    prove game.mover(later) != side
  }
}
