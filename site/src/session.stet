// The summit that's being played on the page.
import router

import ./deal { Deal, Number }
import ./grid { Side, Square }
import ./rival { Rank }
import ./scene { Scene }
import ./summit { Board, Summit }

const thinking_time = 1400ms

pub var current = Summit(Deal(linked_number() else any_number()), :consul, :blue, :cards)

fn linked_number() -> Number? { Number.of(try (try router.query("summit")).to_int()) }

fn any_number() -> Number { 1 + Random.below(deal.last_number) }

pub live picture = Scene {
  deal: @current.deal,
  position: @current.game.position,
  lit: @current.game.position.full_lines(),
  is_playable: not @current.game.is_over() and not @current.awaits_rival(),
}

// Deals new boards, and leaves the person at whichever kind they had.
pub fn begin(rank: Rank, opener: Side) {
  @current = Summit(Deal(any_number()), rank, opener, @current.showing)
}

pub fn pick(square: Square) { _ = @current.pick(square) }

pub fn show(board: Board) {
  if board != @current.showing { @current.swap_boards() }
}

task rival_thinks {
  run while @current.awaits_rival()
  restart on @current.deal.number

  await sleep(thinking_time)
  @current.let_rival_move()
}

// This makes the page's address a link to the boards that are on it.
task keep_address {
  restart on @current.deal.number

  router.replace("?summit={@current.deal.number}")
}
