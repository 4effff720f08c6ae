// The words and the controls that go with a debrief.
import ./commentary
import ./debrief { Debrief }
import ./interpreter { Aside }
import ./review

pub view Debriefing(debrief: Debrief, on.try_again) {
  <div class="debriefing">
    <div class="verdict" aria-live="polite">
      <h2>{commentary.title(debrief)}</h2>
      <Aside words={commentary.remarks(debrief)} cue={debrief.move}/>
    </div>
    // At either end they're only marked as disabled, so that they keep the focus.
    <div class="row steps">
      <button
        class="small"
        aria-disabled={not debrief.has_move(debrief.move - 1)}
        on.click={review.turn_to(debrief.move - 1)}
      >
        "Back"
      </button>
      <button
        class="small"
        autofocus
        aria-disabled={not debrief.has_move(debrief.move + 1)}
        on.click={review.turn_to(debrief.move + 1)}
      >
        "Next"
      </button>
    </div>
  </div>
  <div class="row">
    if debrief.summit.was_made_by_a_person(debrief.move) {
      <button class="primary" on.click={on.try_again()}>"Try again from here"</button>
    }
    <button class="ghost end" on.click={review.close()}>"Back to the table"</button>
  </div>
}
