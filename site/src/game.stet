// One game, told in squares, so that it belongs to neither board.
import ./grid { Line, Position, Side, Square, lines }

pub type Outcome = won(Side) | drawn

pub type Game {
  pub readonly opener: Side,
  pub readonly moves: List<Square>,
  pub readonly position: Position,
}
  // The sides take turns, and each keeps what it took.
  claim every i, square in @moves { @position.holds(side_at(@opener, i), square) }
  // Nothing is held that wasn't taken, and nothing is taken twice.
  claim every square: Square { @position.is_free(square) or @moves.has(square) }
  claim every later in 0..@moves.size {
    every earlier in 0..later { @moves[earlier] != @moves[later] }
  }
  // There are never two winners.
  claim not (@position.has_won(:blue) and @position.has_won(:red))
  // A win ends the game, so any full line has the last move in it.
  claim every side: Side {
    every line: Line {
      if @position.holds_line(side, line) { @moves.last() is some(last) and lines[line].has(last) }
    }
  }

fn side_at(opener: Side, move: Int) -> Side {
  if move % 2 == 0 { opener } else { opener.other() }
}

pub fn Game.new(opener: Side) -> Game {
  claim result.opener == opener and result.moves.is_empty() and result.position == Position {}

  Game { opener, moves: [], position: Position {} }
}

// The side that makes a move, counting the moves from 0.
pub fn Game.mover(self, move: Int) -> Side { side_at(@opener, move) }

pub fn Game.turn(self) -> Side { @mover(@moves.size) }

// Game's own claims go by `side_at`, as its code does, so they'd miss a slip in that.
pub proof fn turns_alternate(game: Game, move: Size) {
  claim game.mover(0) == game.opener and game.mover(move + 1) != game.mover(move)
  claim game.turn() == game.mover(game.moves.size)
  claim if move < game.moves.size { game.position.owners[game.moves[move]] == game.mover(move) }
}

pub fn Game.outcome(self) -> Outcome? {
  claim every side: Side { (result == Outcome.won(side)) == @position.has_won(side) }
  claim if result == Outcome.drawn {
    every square: Square { not @position.is_free(square) }
  }

  claim if result is none {
    any square: Square { @position.is_free(square) }
  }

  if @position.has_won(:blue) { return :won(:blue) }
  if @position.has_won(:red) { return :won(:red) }
  if @position.owners.all(owner => owner is not none) { :drawn } else { none }
}

pub fn Game.is_over(self) -> Bool {
  claim result
    == (@position.has_won(:blue)
      or @position.has_won(:red)
      or every square: Square { not @position.is_free(square) })

  @outcome() is not none
}

// Takes a square for the side whose turn it is, or returns false if that isn't allowed.
pub fn Game.play(edit self, square: Square) -> Bool {
  claim result == (old @position.is_free(square) and not old @is_over())
  claim if result { @moves == old @moves + [square] and @opener == old @opener }
  claim if result { @position == old @position.after(@turn(), square) }
  claim if not result { identical(self, old self) }

  if @is_over() or not @position.is_free(square) { return false }
  @position = @position.after(@turn(), square)
  @moves.push(square)
  true
}

// The position as it stood once this many moves had been made.
pub fn Game.position_after(self, move_count: Int) -> Position {
  require 0 <= move_count <= @moves.size
  claim every square: Square {
    result.owners[square]
      == if @moves[..move_count].has(square) { @position.owners[square] } else { none }
  }

  var position = Position {}
  for i, square in @moves[..move_count] { position = position.after(@mover(i), square) }
  position
}

// Takes back this move and all the later ones.
pub fn Game.take_back(edit self, move: Int) {
  require 0 <= move < @moves.size
  claim @opener == old @opener and @moves == (old @moves)[..move]
  claim @position == (old self).position_after(move) and not @is_over()

  @position = @position_after(move)
  @moves.truncate(move)
}

// A game has no memory of how it got here, beyond its moves.
pub proof fn the_moves_make_the_game(one: Game, another: Game) {
  require one.opener == another.opener and one.moves == another.moves
  claim identical(one, another)
}
