// The interpreter's minutes of every move as it was said and as it was heard.
import page

import ./debrief { Debrief }
import ./layouts
import ./summit { Board, Summit }
import ./wording

// During a debrief, each move can be chosen, and the gaffes are marked.
pub view Minutes(summit: Summit, debrief: Debrief?, on.choose: Int) {
  // On a phone, the minutes are a long way below the verdict.
  fn go_to_move(move: Int) {
    if debrief is none { return }
    on.choose(move)
    Window.scroll("html", 0, 0)
  }

  // Trying again changes the number of moves, just as making one does.
  task return_to_newest_move {
    restart on summit.game.moves.size

    await next_draw()
    Window.scroll("minutes", 0, 0)

    // Stacked, the minutes scroll with the page instead. The newest is just under the table.
    if not layouts.is_stacked() { return }
    if page.rect("#minutes") is some(minutes) and minutes.y < 0.0 { Window.scroll_to("table") }
  }

  <section class="minutes" aria-label="The interpreter's minutes">
    if summit.game.moves.is_empty() {
      <p class="blank">
        "Nothing has been said yet. Take turns to claim one at a time, and the first envoy to hold a set of three wins."
      </p>
    }
    <ol id="minutes" aria-live={if debrief is none { "polite" } else { "off" }} reversed>
      for move in reverse 0..summit.game.moves.size {
        <Entry summit={summit} move={move} debrief={debrief} on.choose={go_to_move(move)}/>
      }
    </ol>
  </section>
}

view Entry(summit: Summit, move: Int, debrief: Debrief?, on.choose) {
  live side = summit.game.mover(move)
  live opponent = summit.seated[move]
  live board = summit.made_on[move]
  live square = summit.game.moves[move]

  // The button is for the keyboard, and a click anywhere else on the entry does the same.
  <li class={@side.name}>
    <div role="presentation" on.click={on.choose()}>
      if debrief?.verdicts.get(move) is some(verdict) {
        <div class="row">
          <button class="link" aria-current={if debrief?.move == move { "step" } else { "false" }}>
            "Move {move + 1}"
          </button>
          if verdict.is_gaffe() { <span class="badge danger">"Gaffe"</span> }
        </div>
      }
      <Utterance
        who="{wording.name(@opponent, @side)} said"
        board={@board}
        words={wording.speech(summit.deal, @square, @board)}
      />
      <Utterance
        who="{wording.name(@opponent, @side.other())} heard"
        board={@board.other()}
        words={wording.speech(summit.deal, @square, @board.other())}
      />
    </div>
  </li>
}

view Utterance(who: Str, board: Board, words: Str) {
  <p><small>"{who} "</small><q class="on-{board.name}">{words}</q></p>
}
