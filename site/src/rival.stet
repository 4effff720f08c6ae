// The computer's envoy. It's only ever shown the grid, so it can't tell which board is on screen.
import ./grid { Position, Side, Square }

// `plans` is how many of its own turns ahead it looks for a win, and `fears` is how many of its
// opponent's it looks for a loss.
pub table Rank | title: Str   | plans: Int | fears: Int {
  attache      | "Attaché"    | 1          | 0
  consul       | "Consul"     | 2          | 1
  ambassador   | "Ambassador" | 5          | 5
}

// Chooses a square for `side`, with `luck` to settle ties.
pub fn choose(rank: Rank, position: Position, side: Side, luck: Size) -> Square? {
  claim terminates
  claim never panics except ["deep recursion"]
  claim (result is none) == every square: Square { not position.is_free(square) }
  claim if result is some(chosen) { position.is_free(chosen) }

  // It never passes up a win. Failing that, all but the attaché stand in the way of one.
  claim if result is some(chosen) and can_win(position, side) { position.wins_with(side, chosen) }
  claim if result is some(chosen) and rank != :attache and not can_win(position, side) {
    position.wins_with(side.other(), chosen) == can_win(position, side.other())
  }

  choices = best_squares(rank, position, side)
  if choices.is_empty() { none } else { choices[luck % choices.size] }
}

spec fn can_win(position: Position, side: Side) -> Bool {
  any square: Square { position.wins_with(side, square) }
}

fn best_squares(rank: Rank, position: Position, side: Side) -> List<Square> {
  free = position.free_squares()
  wins = free.filter(square => position.wins_with(side, square))
  if not wins.is_empty() { return wins }

  blocks = free.filter(square => position.wins_with(side.other(), square))
  if rank.fears > 0 and not blocks.is_empty() { return blocks }

  traps = free.filter(square => forces_win(position, side, square, rank.plans))
  if not traps.is_empty() { return traps }

  safe =
    free.filter(square => not can_force_win(position.after(side, square), side.other(), rank.fears))
  if safe.is_empty() { free } else { safe }
}

// Whether `side`, whose turn it is, can win within this many of its turns, whatever the replies.
fn can_force_win(position: Position, side: Side, turns: Int) -> Bool {
  turns > 0 and position.free_squares().any(square => forces_win(position, side, square, turns))
}

fn forces_win(position: Position, side: Side, square: Square, turns: Int) -> Bool {
  next = position.after(side, square)
  if next.has_won(side) { return true }

  replies = next.free_squares()
  not replies.is_empty()
    and replies.all(
      reply => not next.wins_with(side.other(), reply)
        and can_force_win(next.after(side.other(), reply), side, turns - 1)
    )
}
