// The computer's envoy. It's only ever shown the grid, so it can't tell which board is on screen.
import ./foresight { free_count, has_sure_win, is_doomed, is_safe }
import ./grid { Position, Side, Square }

// No game gives a side more turns than this, so a search that's this deep misses nothing.
pub const most_turns = 5

// `plans` is how many of its own turns ahead it looks for a win, and `fears` is how many of its
// opponent's it looks for a loss.
pub table Rank | title: Str   | plans: Int | fears: Int {
  attache      | "Attaché"    | 1          | 0
  consul       | "Consul"     | 2          | 1
  ambassador   | "Ambassador" | most_turns | most_turns
}

// Chooses a square for `side`, with `luck` to settle ties.
pub fn choose(rank: Rank, position: Position, side: Side, luck: Size) -> Square? {
  claim terminates
  claim never panics except ["deep recursion"]
  claim (result is none) == every square: Square { not position.is_free(square) }
  claim if result is some(chosen) { position.is_free(chosen) }

  // It never passes up a win. Failing that, all but the attaché stand in the way of one.
  claim if result is some(chosen) and can_win(position, side) { position.wins_with(side, chosen) }
  claim if result is some(chosen) and rank != :attache and not can_win(position, side) {
    position.wins_with(side.other(), chosen) == can_win(position, side.other())
  }

  // The ambassador never turns a game that can be saved into one that can't.
  claim if result is some(chosen) and rank == :ambassador and not is_doomed(position, side) {
    is_safe(position, side, chosen)
  }

  choices = best_squares(rank, position, side)
  if choices.is_empty() { none } else { choices[luck % choices.size] }
}

spec fn can_win(position: Position, side: Side) -> Bool {
  any square: Square { position.wins_with(side, square) }
}

fn best_squares(rank: Rank, position: Position, side: Side) -> List<Square> {
  claim result.is_empty() == every square: Square { not position.is_free(square) }
  claim every square in result { position.is_free(square) }
  claim if can_win(position, side) {
    every square in result { position.wins_with(side, square) }
  }

  claim if rank != :attache and not can_win(position, side) and can_win(position, side.other()) {
    every square in result { position.wins_with(side.other(), square) }
  }

  claim if rank == :ambassador and not is_doomed(position, side) {
    every square in result { is_safe(position, side, square) }
  }

  free = position.free_squares()
  wins = position.winning_squares(side)
  if not wins.is_empty() { return wins }

  blocks = position.winning_squares(side.other())
  prove every gap in blocks {
    every square in free {
      if square != gap { has_sure_win(position.after(side, square), side.other()) }
    }
  } by {
    foresight.only_a_block_is_safe(position, side, gap, square)
  }

  if rank.fears > 0 and not blocks.is_empty() { return blocks }

  traps = free.filter(square => forces_win(position, side, square, rank.plans))
  prove every square in traps { is_safe(position, side, square) } by {
    foresight.the_doomed_have_no_sure_win(position.after(side, square), side.other())
  }

  if not traps.is_empty() { return traps }

  safe =
    free.filter(square => not can_force_win(position.after(side, square), side.other(), rank.fears))
  if safe.is_empty() { free } else { safe }
}

// Whether `side`, whose turn it is, can win within this many of its turns, whatever the replies.
pub fn can_force_win(position: Position, side: Side, turns: Int) -> Bool {
  decreases (free_count(position), 1)
  claim if result { has_sure_win(position, side) }
  claim if has_sure_win(position, side) and free_count(position) <= 2 * turns { result }

  turns > 0 and position.free_squares().any(square => forces_win(position, side, square, turns))
}

// The same, for a win that begins with this square.
pub fn forces_win(position: Position, side: Side, square: Square, turns: Int) -> Bool {
  proved require position.is_free(square) and turns > 0
  decreases (free_count(position), 0)
  spec is_sure =
    position.wins_with(side, square) or is_doomed(position.after(side, square), side.other())
  claim if result { is_sure }
  claim if is_sure and free_count(position) <= 2 * turns { result }

  next = position.after(side, square)
  proof foresight.a_move_fills_a_square(position, side, square)
  if next.has_won(side) { return true }

  replies = next.free_squares()
  prove replies.is_empty() == (free_count(next) == 0)
  prove side.other().other() == side
  for at, reply in replies {
    invariant every tried in replies[..at] {
      not next.wins_with(side.other(), tried)
        and has_sure_win(next.after(side.other(), tried), side)
    }

    proof foresight.a_move_fills_a_square(next, side.other(), reply)
    if next.wins_with(side.other(), reply) { return false }
    if not can_force_win(next.after(side.other(), reply), side, turns - 1) { return false }
  }

  not replies.is_empty()
}

// A position that's been searched to the end, and from which blue, moving next, has no sure win.
type Defensible { position: Position }
  claim not has_sure_win(@position, :blue)

fn defensible(position: Position) -> Defensible? {
  if can_force_win(position, :blue, most_turns) { none } else { Defensible { position } }
}

// The build makes these two searches, since a proof can't work through a whole game.
const empty_grid = defensible(Position {})
const red_in_the_middle = defensible(Position {}.after(:red, 4))

pub proof fn red_starts_safe() {
  claim not has_sure_win(Position {}, :blue) and not is_doomed(Position {}, :red)

  prove empty_grid is some(start)
    and start.position == Position {}
    and not has_sure_win(start.position, :blue)
  prove red_in_the_middle is some(start)
    and start.position == Position {}.after(:red, 4)
    and not has_sure_win(start.position, :blue)
}
