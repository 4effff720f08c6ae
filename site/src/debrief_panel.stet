// The words and the controls that go with a debrief.
import ./debrief { Debrief }
import ./debrief_words
import ./interpreter { Aside }
import ./mode
import ./rival { Rank }

pub view DebriefPanel(debrief: Debrief) {
  live is_offered = debrief.summit.was_made_by_a_person(debrief.move)
  live is_refused =
    @is_offered and not debrief.summit.can_try_again(debrief.move, debrief.next_opponent)

  <div class="debrief-panel">
    <div class="verdict" aria-live="polite">
      <h2>{debrief_words.title(debrief)}</h2>
      <Aside words={debrief_words.remarks(debrief)} cue={debrief.move}/>
    </div>
    // At either end they're only marked as disabled, so that they keep the focus.
    <div class="row steps">
      <button
        class="small"
        aria-disabled={not debrief.has_move(debrief.move - 1)}
        on.click={mode.turn_to_move(debrief.move - 1)}
      >
        "Back"
      </button>
      <button
        class="small"
        autofocus
        aria-disabled={not debrief.has_move(debrief.move + 1)}
        on.click={mode.turn_to_move(debrief.move + 1)}
      >
        "Next"
      </button>
    </div>
  </div>
  <div class="row ways-out">
    if @is_offered {
      <button class="primary" disabled={@is_refused} on.click={mode.try_again()}>
        "Try again from here"
      </button>
      if debrief.next_opponent is :computer(chosen) {
        <select aria-label="Rival" value={chosen} on.change={mode.choose_rival(value)}>
          for rank in Rank.all { <option value={rank.name}>{rank.title}</option> }
        </select>
      }
    }
    <button class="ghost end" on.click={mode.return_to_table()}>"Back to the table"</button>
  </div>
  if @is_refused {
    <p class="refusal" role="alert">"You have a sure win here, so the Ambassador declines."</p>
  }
}
