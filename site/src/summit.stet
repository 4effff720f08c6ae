// A summit is a game at a pair of boards. Blue is a person. Red is either the computer, which
// sits at whichever board isn't showing, or a friend who shares the screen.
import random

import ./deal { Deal }
import ./foresight { has_sure_win, is_doomed }
import ./game { Game }
import ./grid { Side, Square }
import ./rival { Rank }

pub type Board = cards | map

pub table Board.other(self) -> Board {
  :cards => :map
  :map   => :cards
}

claim every board: Board { board.other() != board }

pub type Opponent = computer(Rank) | friend

pub type Summit {
  pub readonly deal: Deal,
  // Whoever is at the table now.
  pub readonly opponent: Opponent,
  pub readonly game: Game,
  pub readonly showing: Board,
  // For each move, the board that its maker was looking at.
  pub readonly made_on: List<Board>,
  // For each move, the opponent who was at the table, and so made it or heard it.
  pub readonly seated: List<Opponent>,
}
  claim @made_on.size == @game.moves.size
  claim @seated.size == @game.moves.size
  // A friend and the computer never share a game.
  claim every earlier in @seated { (earlier == :friend) == (@opponent == :friend) }
  // Each of the computer's moves is the very one that the rank it's credited to makes there.
  claim every move in 0..@game.moves.size {
    if @seated[move] is :computer(rank) and @game.mover(move) == :red {
      rival.choose(rank, @game.position_after(move), :red, luck(@deal.number, move))
        == @game.moves[move]
    }
  }
  // The ambassador never loses, and never stands where it could be made to.
  claim if @opponent == :computer(:ambassador) {
    not @game.position.has_won(:blue) and is_red_safe(@game)
  }
  // Nor did it at any move that it heard.
  claim every move in 0..@game.moves.size {
    if @seated[move] == :computer(:ambassador) and @game.mover(move) == :blue {
      not has_sure_win(@game.position_after(move), :blue)
    }
  }

spec fn is_red_safe(game: Game) -> Bool {
  if game.position.has_won(:red) { return true }
  match game.turn() {
    :blue => not has_sure_win(game.position, :blue)
    :red => not is_doomed(game.position, :red)
  }
}

pub fn Summit.new(deal: Deal, opponent: Opponent, opener: Side, showing: Board) -> Summit {
  claim identical(result.deal, deal) and result.opponent == opponent and result.showing == showing
  claim result.game.opener == opener and result.game.moves.is_empty()

  proof rival.red_starts_safe()
  Summit { deal, opponent, game: Game(opener), showing, made_on: [], seated: [] }
}

pub fn Summit.swap_boards(edit self) {
  claim identical(self, Summit { ..old self, showing: old @showing.other() })

  @showing = @showing.other()
}

pub fn Summit.awaits_rival(self) -> Bool {
  claim result == (@opponent is :computer(_) and @game.turn() == :red and @game.outcome() is none)

  @opponent != :friend and not @game.is_over() and @game.turn() == :red
}

// Makes a person's move, or returns false if they can't make it now.
pub fn Summit.pick(edit self, square: Square) -> Bool {
  claim result
    == ((old @game.turn() == :blue or @opponent == :friend)
      and old @game.position.is_free(square)
      and not old @game.is_over())
  claim if result {
    is_one_move_on(self, old self, square, old @showing)
  } else {
    identical(self, old self)
  }

  not @awaits_rival() and @play(square, @showing)
}

// Makes the computer's move, if it's its turn.
pub fn Summit.let_rival_move(edit self) {
  claim if not old @awaits_rival() { identical(self, old self) }

  // It's the move of the rank that's at the table, and it's made on the board that isn't showing.
  claim if old @awaits_rival() and @opponent is :computer(rank) {
    rival.choose(rank, old @game.position, :red, luck(@deal.number, old @game.moves.size))
        is some(square)
      and is_one_move_on(self, old self, square, old @showing.other())
  }

  if not @awaits_rival() { return }
  :computer(rank) = @opponent else return
  square =
    rival.choose(rank, @game.position, :red, luck(@deal.number, @game.moves.size)) else return
  _ = @play(square, @showing.other())
}

pub fn Summit.was_made_by_a_person(self, move: Int) -> Bool {
  claim result
    == (0 <= move < @game.moves.size
      and not (@opponent is :computer(_) and @game.mover(move) == :red))

  0 <= move < @game.moves.size and (@opponent == :friend or @game.mover(move) == :blue)
}

// The ambassador never loses, so it won't take over a game that's already lost.
pub fn Summit.can_try_again(self, move: Int, opponent: Opponent) -> Bool {
  claim result
    == (@was_made_by_a_person(move) and match opponent {
      :friend => @opponent == :friend
      :computer(:ambassador) =>
        @opponent != :friend and not has_sure_win(@game.position_after(move), :blue)
      :computer(_) => @opponent != :friend
    })

  // Nobody is ever refused the opponent that they made the move against.
  claim if @was_made_by_a_person(move) and opponent == @seated[move] { result }

  if not @was_made_by_a_person(move) { return false }
  if opponent == :friend or @opponent == :friend { return opponent == @opponent }
  opponent != :computer(:ambassador)
    or not rival.can_force_win(@game.position_after(move), :blue, rival.most_turns)
}

// Takes back a person's move and all the later ones, and seats them at the board that they had,
// across from this opponent.
pub fn Summit.take_back(edit self, move: Int, opponent: Opponent) {
  require @can_try_again(move, opponent)
  claim identical(@deal, old @deal) and @opponent == opponent
  claim @game.opener == old @game.opener and @game.moves == (old @game.moves)[..move]
  claim @made_on == (old @made_on)[..move] and @showing == (old @made_on)[move]
  claim @seated == (old @seated)[..move]

  // The person is never left with nothing to do, or playing for the other side.
  claim not @game.is_over() and not @awaits_rival() and @game.turn() == (old @game).mover(move)

  @opponent = opponent
  @showing = @made_on[move]
  @game.take_back(move)
  @made_on.truncate(move)
  @seated.truncate(move)
}

// However the summit went on, and whoever came to the table, trying a move again against the same
// opponent gives just the summit that it was made in. So the same moves get the same replies.
pub proof fn trying_again_leaves_no_trace(before: Summit, later: Summit, move: Int) {
  require later.was_made_by_a_person(move) and identical(later.deal, before.deal)
  require later.seated[move] == before.opponent and later.game.opener == before.game.opener
  require later.game.moves[..move] == before.game.moves
  require later.made_on[..move] == before.made_on and later.made_on[move] == before.showing
  require later.seated[..move] == before.seated
  claim identical(taken_back(later, move, before.opponent), before)

  // The position isn't compared above, since the moves settle it.
  game.the_moves_make_the_game(taken_back(later, move, before.opponent).game, before.game)
}

fn taken_back(summit: Summit, move: Int, opponent: Opponent) -> Summit {
  require summit.can_try_again(move, opponent)

  var earlier = copy summit
  earlier.take_back(move, opponent)
  earlier
}

// The square was claimed on that board, and nothing else has changed.
spec fn is_one_move_on(after: Summit, before: Summit, square: Square, board: Board) -> Bool {
  after.game.moves == before.game.moves + [square]
    and after.made_on == before.made_on + [board]
    and after.seated == before.seated + [before.opponent]
    and after.game.opener == before.game.opener
    and after.opponent == before.opponent
    and after.showing == before.showing
    and identical(after.deal, before.deal)
}

// Luck is fixed by the summit and the move, so nothing else that happens on the page can use it up.
// Every number of choices from 1 to 9 divides 2520, so no choice is favored.
fn luck(number: Int, move: Int) -> Size { random.stream(number, move).below(2520) }

fn Summit.play(edit self, square: Square, board: Board) -> Bool {
  proved require if @opponent is :computer(rank) and @awaits_rival() {
    rival.choose(rank, @game.position, :red, luck(@deal.number, @game.moves.size)) == square
  }

  proved require if @opponent == :computer(:ambassador) and @awaits_rival() {
    foresight.is_safe(@game.position, :red, square)
  }

  if not @game.play(square) { return false }
  @made_on.push(board)
  @seated.push(@opponent)
  true
}

// Two summits that differ only in which boards are showing, or have shown, get the same reply.
pub proof fn rival_ignores_the_view(one: Summit, another: Summit) {
  require one.deal.number == another.deal.number and one.opponent == another.opponent
  require identical(one.game, another.game)
  claim identical(after_reply(one), after_reply(another))
}

fn after_reply(summit: Summit) -> Game {
  var next = copy summit
  next.let_rival_move()
  next.game
}
