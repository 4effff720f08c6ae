// The summit that's being played on the page.
import router

import ./deal { Deal, Number }
import ./grid { Square }
import ./scene { Scene }
import ./summit { Board, Summit }

const thinking_time = 1400ms

pub var current = Summit(Deal(linked_number() else any_number()), :consul, :blue, :cards)

fn linked_number() -> Number? { Number.of(try (try router.query("summit")).to_int()) }

fn any_number() -> Number { 1 + Random.below(deal.last_number) }

pub live picture = Scene {
  deal: @current.deal,
  position: @current.game.position,
  lit: @current.game.position.full_lines(),
  is_playable: not @current.game.is_over() and not @current.awaits_rival(),
}

pub fn pick(square: Square) { _ = @current.pick(square) }

pub fn show(board: Board) {
  if board != @current.showing { @current.swap_boards() }
}

task rival_thinks {
  run while @current.awaits_rival()

  await sleep(thinking_time)
  @current.let_rival_move()
}
