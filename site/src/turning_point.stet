// Finds the threat that a finished game turned on.
import ./foresight { has_sure_win, is_doomed }
import ./game { Game, Outcome }
import ./grid { Line, Position, Side, Square, line_numbers, lines }
import ./verdict { judge }

// One side holds all of the line but the gap, which is free.
pub data Threat { line: Line, gap: Square }

pub fn Threat.held(self) -> List<Square> {
  claim every square: Square {
    result.has(square) == (lines[@line].has(square) and square != @gap)
  }

  lines[@line].filter(square => square != @gap)
}

spec fn is_threat(threat: Threat, side: Side, position: Position) -> Bool {
  lines[threat.line].has(threat.gap) and every square in lines[threat.line] {
    position.owners[square] == if square == threat.gap { none } else { some(side) }
  }
}

// `move` is the move that had to answer the threat, counting from 0. The threatener is the other
// side, and whoever made that move is the defender.
pub data TurningPoint { move: Int, threatener: Side, threat: Threat, fate: Fate }

// Either the threat won the game, or it was blocked and the game was drawn.
pub type Fate = lost(Loss) | blocked(Block)

pub type Loss =
  // The threat could have been blocked, and wasn't.
  | missed
  // It came with a second threat, and no move could save the game.
  | doubled(Threat)
  // It came with a second threat, but the defender could have won first.
  | beatable(second: Threat, win: Square)

pub type Block =
  // The threatener never had a win to take, and the defender had none just then.
  | in_time
  // The threatener never had a win to take, but the defender could have won instead.
  | needless(win: Square)
  // The threatener passed up a win at this move.
  | spared(move: Int, win: Square)

pub fn TurningPoint.threats(self) -> List<Threat> {
  match @fate {
    :lost(:doubled(second) | :beatable(second, _)) => [@threat, second]
    :lost(:missed) | :blocked(_) => [@threat]
  }
}

// The threat stood on the board just before the move, and was the other side's. Its fate is what
// really became of it.
pub spec fn is_true_of(point: TurningPoint, game: Game) -> Bool {
  if not (0 <= point.move < game.moves.size) { return false }

  before = game.position_after(point.move)
  gap = point.threat.gap
  point.threatener != game.mover(point.move)
    and is_threat(point.threat, point.threatener, before)
    and match point.fate {
      :lost(loss) => game.outcome() == Outcome.won(point.threatener)
        and point.move == game.moves.size - 2
        and game.moves[point.move + 1] == gap
        and is_true_of_loss(loss, before, point.threatener, gap)
      :blocked(block) => game.outcome() == Outcome.drawn
        and game.moves[point.move] == gap
        and is_true_of_block(block, game, point.move)
    }
}

// The defender is to move in this position, and the threatener will then win by taking the gap.
spec fn is_true_of_loss(loss: Loss, position: Position, threatener: Side, gap: Square) -> Bool {
  defender = threatener.other()
  match loss {
    :missed => every square: Square { position.wins_with(threatener, square) == (square == gap) }
    :doubled(second) => is_threat(second, threatener, position)
      and second.gap != gap
      and is_doomed(position, defender)
    :beatable(second, win) => is_threat(second, threatener, position)
      and second.gap != gap
      and position.wins_with(defender, win)
  }
}

spec fn is_true_of_block(block: Block, game: Game, move: Int) -> Bool {
  defender = game.mover(move)
  threatener = defender.other()
  match block {
    :in_time => never_had_a_win(game, threatener)
      and every square: Square { not could_have_won(game, defender, move, square) }
    :needless(win) =>
      never_had_a_win(game, threatener) and could_have_won(game, defender, move, win)
    :spared(chance, win) => could_have_won(game, threatener, chance, win)
  }
}

// The move was this side's, and the square would have won them the game.
spec fn could_have_won(game: Game, side: Side, move: Int, square: Square) -> Bool {
  0 <= move < game.moves.size
    and game.mover(move) == side
    and game.position_after(move).wins_with(side, square)
}

spec fn never_had_a_win(game: Game, side: Side) -> Bool {
  every move in 0..game.moves.size {
    every square: Square { not could_have_won(game, side, move, square) }
  }
}

spec fn was_quiet(game: Game) -> Bool {
  every move in 0..game.moves.size {
    every side: Side {
      every threat: Threat { not is_threat(threat, side, game.position_after(move)) }
    }
  }
}

// It's none for a game that isn't over, or a draw in which nobody ever threatened to win.
pub fn find(game: Game) -> TurningPoint? {
  claim if result is some(point) { is_true_of(point, game) }
  claim if result is none and game.is_over() { game.outcome() == Outcome.drawn and was_quiet(game) }

  match try game.outcome() {
    :won(_) => last_chance(game)
    :drawn => closest_call(game)
  }
}

// The story praises a block that's in time, so the debrief mustn't blame it.
pub proof fn a_timely_block_is_no_gaffe(game: Game, point: TurningPoint) {
  require is_true_of(point, game) and point.fate == :blocked(:in_time)
  claim not judge(game.position_after(point.move), game.mover(point.move), game.moves[point.move])
    .is_gaffe()

  before = game.position_after(point.move)
  defender = game.mover(point.move)
  gap = point.threat.gap

  // Any other move loses, so there was nothing better to do.
  prove every square: Square {
    if before.is_free(square) and square != gap { not foresight.is_safe(before, defender, square) }
  } by {
    foresight.only_a_block_is_safe(before, defender, gap, square)
  }
}

fn last_chance(game: Game) -> TurningPoint? {
  proved require game.outcome() is some(:won(_))
  claim result is some(point) and is_true_of(point, game)

  move = game.moves.size - 2
  threatener = game.mover(move).other()
  winning_square = game.moves[move + 1]
  before = game.position_after(move)
  threats = threats_by(threatener, before)
  threat = try threats.first_where(it => it.gap == winning_square)
  second = threats.first_where(it => it.gap != winning_square)

  prove not before.has_won(threatener)
  prove every gap: Square {
    if before.wins_with(threatener, gap) {
      any it in threats { it.gap == gap }
    }
  } by {
    a_winning_square_is_a_gap(before, threatener, gap)
  }

  loss = if second is some(other) {
    loss_to_pair(before, threatener, threat, other)
  } else {
    :missed
  }

  TurningPoint { move, threatener, threat, fate: :lost(loss) }
}

fn loss_to_pair(position: Position, threatener: Side, first: Threat, second: Threat) -> Loss {
  proved require is_threat(first, threatener, position) and is_threat(second, threatener, position)
  proved require first.gap != second.gap
  claim is_true_of_loss(result, position, threatener, first.gap)
  claim result is :doubled(other) | :beatable(other, _) and other == second

  defender = threatener.other()
  if position.winning_squares(defender).first() is some(win) { return :beatable(second, win) }

  // Whichever square is taken, one of the two gaps is still open.
  prove defender.other() == threatener
  prove every square: Square {
    if position.is_free(square) { has_sure_win(position.after(defender, square), threatener) }
  } by {
    gap = if square == first.gap { second.gap } else { first.gap }
    foresight.only_a_block_is_safe(position, defender, gap, square)
  }

  :doubled(second)
}

// What kind of block this move was.
fn block_at(game: Game, move: Int) -> Block {
  proved require 0 <= move < game.moves.size
  claim is_true_of_block(result, game, move)

  for chance in 0..game.moves.size {
    if game.mover(chance) != game.mover(move) and win_at(game, chance) is some(win) {
      return :spared(chance, win)
    }
  }

  if win_at(game, move) is some(win) { :needless(win) } else { :in_time }
}

// A square that would have won at once, in place of this move.
fn win_at(game: Game, move: Int) -> Square? {
  proved require 0 <= move < game.moves.size

  game.position_after(move).winning_squares(game.mover(move)).first()
}

// The ninth move is no choice at all, so an earlier block makes a better story. So does a threat
// by red, which is the rival.
fn closest_call(game: Game) -> TurningPoint? {
  proved require game.outcome() == Outcome.drawn
  claim if result is some(point) { is_true_of(point, game) } else { was_quiet(game) }

  var blocks = List<TurningPoint>()
  for move, square in game.moves {
    invariant every block in blocks { is_true_of(block, game) }
    invariant if blocks.is_empty() {
      every earlier in 0..move { not is_block(game, earlier) }
    }

    threatener = game.mover(move).other()
    threats = threats_by(threatener, game.position_after(move))
    if threats.first_where(it => it.gap == square) is some(threat) {
      blocks.push(TurningPoint { move, threatener, threat, fate: :blocked(block_at(game, move)) })
    }
  }

  prove every move in 0..game.moves.size {
    every side: Side {
      every threat: Threat {
        if blocks.is_empty() { not is_threat(threat, side, game.position_after(move)) }
      }
    }
  } by {
    if is_threat(threat, side, game.position_after(move)) {
      a_draw_blocks_every_threat(game, move, side, threat)
    }
  }

  blocks.max_by(block => (block.move < 8, block.threatener == :red, block.move))
}

fn threats_by(side: Side, position: Position) -> List<Threat> {
  claim every threat: Threat { result.has(threat) == is_threat(threat, side, position) }

  line_numbers.filter_map(line => threat_on(line, side, position))
}

fn threat_on(line: Line, side: Side, position: Position) -> Threat? {
  claim if result is some(threat) { threat.line == line and position.wins_with(side, threat.gap) }
  claim every gap: Square {
    (result == Threat { line, gap }) == is_threat(Threat { line, gap }, side, position)
  }

  gap = try lines[line].first_where(square => position.is_free(square))
  if position.after(side, gap).holds_line(side, line) { Threat { line, gap } } else { none }
}

proof fn a_winning_square_is_a_gap(position: Position, side: Side, gap: Square) {
  require position.wins_with(side, gap) and not position.has_won(side)
  claim any line: Line { is_threat(Threat { line, gap }, side, position) }
}

spec fn is_block(game: Game, move: Int) -> Bool {
  0 <= move < game.moves.size and any line: Line {
    is_threat(
      Threat { line, gap: game.moves[move] },
      game.mover(move).other(),
      game.position_after(move),
    )
  }
}

proof fn a_draw_blocks_every_threat(game: Game, move: Int, side: Side, threat: Threat) {
  require game.outcome() == Outcome.drawn and 0 <= move < game.moves.size
  require is_threat(threat, side, game.position_after(move))
  claim any later in 0..game.moves.size { is_block(game, later) }

  // A draw fills the grid, so someone took the gap, and the threat stood until they did.
  prove game.moves.has(threat.gap)

  if game.moves.find(threat.gap) is some(later) {
    prove is_threat(threat, side, game.position_after(later))

    // Had the threatener taken it, they'd have won.
    prove game.mover(later) != side
  }
}
