// A finished summit that's being gone over, a move at a time.
import ./form { Form }
import ./game { Game }
import ./grid { Square }
import ./rival { Rank }
import ./scene { Move, Scene, scene_of }
import ./summit { Opponent, Summit }
import ./verdict { Verdict, is_fair, judge }

// It has its own copy of the summit and its own view, so nothing that's done here reaches the
// table.
pub type Debrief {
  pub readonly summit: Summit,
  pub readonly verdicts: List<Verdict>,
  // The move that's showing, counting from 0.
  pub readonly move: Int,
  pub readonly form: Form,
  // Who's chosen to play on, should the person try again.
  pub readonly next_opponent: Opponent,
}
  claim (@next_opponent == :friend) == (@summit.opponent == :friend)
  claim 0 <= @move < @verdicts.size
  claim @verdicts.size == @summit.game.moves.size and are_fair(@verdicts, @summit.game)

// Each is the true verdict on its move, for that move's maker and the position just before it.
spec fn are_fair(verdicts: [Verdict], game: Game) -> Bool {
  verdicts.size <= game.moves.size and every move, verdict in verdicts {
    is_fair(verdict, game.position_after(move), game.mover(move), game.moves[move])
  }
}

pub fn Debrief.new(summit: Summit, form: Form) -> Debrief {
  require summit.game.is_over()
  claim identical(result.summit, summit) and result.form == form
  claim result.next_opponent == summit.opponent

  // It opens at the last gaffe, or at the first move if there's none.
  claim result.move == 0 or result.verdicts[result.move].is_gaffe()
  claim every later in result.move + 1..result.verdicts.size {
    not result.verdicts[later].is_gaffe()
  }

  verdicts = judge_all(summit.game)
  move = verdicts.find_last_where(it => it.is_gaffe()) else 0
  Debrief { summit, verdicts, move, form, next_opponent: summit.opponent }
}

fn judge_all(game: Game) -> List<Verdict> {
  claim result.size == game.moves.size and are_fair(result, game)

  var verdicts = List<Verdict>()
  for move, square in game.moves {
    verdicts.push(judge(game.position_after(move), game.mover(move), square))
  }

  verdicts
}

pub fn Debrief.has_move(self, move: Int) -> Bool { 0 <= move < @verdicts.size }

// Back and Next stop at the ends.
pub fn Debrief.turn_to(edit self, move: Int) {
  claim if 0 <= move < @summit.game.moves.size {
    identical(self, Debrief { ..old self, move })
  } else {
    identical(self, old self)
  }

  if @has_move(move) { @move = move }
}

pub fn Debrief.show(edit self, form: Form) {
  claim identical(self, Debrief { ..old self, form })

  @form = form
}

pub fn Debrief.choose_rival(edit self, rank: Rank) {
  require @summit.opponent != :friend
  claim identical(self, Debrief { ..old self, next_opponent: :computer(rank) })

  @next_opponent = :computer(rank)
}

pub fn Debrief.is_flawless(self) -> Bool {
  claim result == every verdict in @verdicts { not verdict.is_gaffe() }

  not @verdicts.any(verdict => verdict.is_gaffe())
}

// The position just before the move. It's the same in every view.
pub fn Debrief.scene(self) -> Scene {
  claim identical(result.deal, @summit.deal) and not result.is_playable
  claim result.position == @summit.game.position_after(@move)
  claim every square: Square {
    result.is_wanted(square) == @verdicts[@move].offered.has(square)
      and result.taker(square)
        == if square == @summit.game.moves[@move] { some(@summit.game.mover(@move)) } else { none }
  }

  Scene {
    ..scene_of(@summit),
    position: @summit.game.position_after(@move),
    lit: [],
    next_move: Move { maker: @summit.game.mover(@move), square: @summit.game.moves[@move] },
    offered: @verdicts[@move].offered,
  }
}
