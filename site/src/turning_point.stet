// Finds the threat that a finished game turned on.
import ./game { Game }
import ./grid { Line, Position, Side, Square, line_numbers, lines }

// One side holds all of the line but the gap, which is free.
pub data Threat { line: Line, gap: Square }

pub fn Threat.held(self) -> List<Square> { lines[@line].filter(square => square != @gap) }

pub type Fate =
  | missed           // It could have been blocked, and wasn't.
  | doubled(Threat)  // It came with a second threat, and only one could be blocked.
  | blocked

// `move` is the move that had to answer the threat, counting from 0.
pub data TurningPoint { move: Int, maker: Side, threat: Threat, fate: Fate }

pub fn TurningPoint.threats(self) -> List<Threat> {
  if @fate is :doubled(second) { [@threat, second] } else { [@threat] }
}

// It's none for a game that isn't over, or a draw in which nobody ever threatened to win.
pub fn find(game: Game) -> TurningPoint? {
  match try game.outcome() {
    :won(_) => last_chance(game)
    :drawn => closest_call(game)
  }
}

fn last_chance(game: Game) -> TurningPoint? {
  move = game.moves.size - 2
  maker = game.mover(move).other()
  winning_square = game.moves[move + 1]
  threats = threats_by(maker, game.position_after(move))
  threat = try threats.first_where(it => it.gap == winning_square)
  second = threats.first_where(it => it.gap != winning_square)
  TurningPoint {
    move,
    maker,
    threat,
    fate: if second is some(other) { :doubled(other) } else { :missed },
  }
}

// The ninth move is no choice at all, so an earlier block makes a better story. So does a threat
// by red, which is the rival.
fn closest_call(game: Game) -> TurningPoint? {
  var blocks = List<TurningPoint>()
  for move, square in game.moves {
    maker = game.mover(move).other()
    if threats_by(maker, game.position_after(move)).first_where(it => it.gap == square)
        is some(threat) {
      blocks.push(TurningPoint { move, maker, threat, fate: :blocked })
    }
  }

  blocks.max_by(block => (block.move < 8, block.maker == :red, block.move))
}

fn threats_by(side: Side, position: Position) -> List<Threat> {
  line_numbers.filter_map(line => threat_on(line, side, position))
}

fn threat_on(line: Line, side: Side, position: Position) -> Threat? {
  claim if result is some(threat) { threat.line == line and position.wins_with(side, threat.gap) }

  gap = try lines[line].first_where(square => position.is_free(square))
  if position.after(side, gap).holds_line(side, line) { Threat { line, gap } } else { none }
}
