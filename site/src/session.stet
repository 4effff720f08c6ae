// The summit that's being played on the page.
import router

import ./deal { Deal, Number }
import ./grid { Side, Square }
import ./scene { Scene, scene_of }
import ./summit { Board, Opponent, Summit }

const thinking_time = 1400ms
const hand_over_time = 900ms

pub var current = Summit(Deal(linked_number() else any_number()), :computer(:consul), :blue, :cards)

// It's kept out of the summit, so that the rival can't play any differently for it.
pub var attempt = 1

fn linked_number() -> Number? { Number.of(try (try router.query("summit")).to_int()) }

fn any_number() -> Number { 1 + Random.below(deal.last_number) }

pub live picture = Scene {
  ..scene_of(@current),
  is_playable: not (@current.game.is_over() or @current.awaits_rival() or hand_over.running),
}

// Deals new boards, and leaves the person at whichever kind they had.
pub fn begin(opponent: Opponent, opener: Side) {
  hand_over.stop()
  number = deal.number_after(@current.deal.number, Random.below(deal.last_number - 1))
  @current = Summit(Deal(number), opponent, opener, @current.showing)
  @attempt = 1
}

pub fn try_again_from(move: Int, opponent: Opponent) {
  @current.take_back(move, opponent)
  @attempt += 1
}

pub fn pick(square: Square) {
  if @current.pick(square) and @current.opponent == :friend and not @current.game.is_over() {
    hand_over()
  }
}

pub fn show(board: Board) {
  if board == @current.showing { return }
  hand_over.stop()
  @current.swap_boards()
}

// Friends share the screen, so once one has seen their claim land, it turns to the other's board.
action hand_over() {
  restart if running

  await sleep(hand_over_time)
  @current.swap_boards()
}

task rival_thinks {
  run while @current.awaits_rival()
  restart on @current.deal.number

  await sleep(thinking_time)
  @current.let_rival_move()
}

// This makes the page's address a link to the boards that are on it.
task keep_address {
  restart on @current.deal.number

  router.replace("?summit={@current.deal.number}")
}
