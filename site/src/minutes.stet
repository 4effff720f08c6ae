// The interpreter's minutes of every move as it was said and as it was heard.
import ./summit { Board, Summit }
import ./wording

pub view Minutes(summit: Summit) {
  <section class="minutes" aria-label="The interpreter's minutes">
    if summit.game.moves.is_empty() {
      <p class="blank">
        "Nothing has been said yet. Take turns to claim one at a time, and the first envoy to hold a set of three wins."
      </p>
    }
    <ol aria-live="polite" reversed>
      for move in reverse 0..summit.game.moves.size { <Entry summit={summit} move={move}/> }
    </ol>
  </section>
}

view Entry(summit: Summit, move: Int) {
  live side = summit.game.mover(move)
  live board = summit.made_on[move]
  live square = summit.game.moves[move]

  <li class={@side.name}>
    <Utterance
      who="{wording.name(summit, @side)} said"
      board={@board}
      words={wording.speech(summit.deal, @square, @board)}
    />
    <Utterance
      who="{wording.name(summit, @side.other())} heard"
      board={@board.other()}
      words={wording.speech(summit.deal, @square, @board.other())}
    />
  </li>
}

view Utterance(who: Str, board: Board, words: Str) {
  <p><small>"{who} "</small><q class="on-{board.name}">{words}</q></p>
}
