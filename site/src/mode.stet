// Which of its three modes the page is in, and the ways from one to another.
import ./debrief { Debrief }
import ./form { Form, form_of }
import ./grid { Side }
import ./reveal { Reveal }
import ./rival { Rank }
import ./session
import ./summit { Opponent }

// Playing includes the finished game on the table. That's session.stet's, and stays as it is during
// the other two.
pub type Mode = playing | revealing(Reveal) | debriefing(Debrief)

pub var current = Mode.playing

// Until the reveal has shown the grid, the rest of the page keeps it secret.
var has_shown_grid = false

// All three modes share one stage, so each picks up from whatever was showing.
pub live scene = match @current {
  :playing => session.picture
  :revealing(shown) => shown.chapter().scene
  :debriefing(shown) => shown.scene()
}

pub live form = match @current {
  :playing => form_of(session.current.showing)
  :revealing(shown) => shown.chapter().form
  :debriefing(shown) => shown.form
}

pub live open_debrief: Debrief? = if @current is :debriefing(shown) { shown } else { none }

pub live offers_grid = @current is :debriefing(_) and @has_shown_grid

// The reveal's chapters choose their own forms.
pub fn show(chosen: Form) {
  if edit @current is :debriefing(shown) { shown.show(chosen) }
  if @current is :playing and chosen.board() is some(board) { session.show(board) }
}

pub fn start_reveal() { @current = :revealing(Reveal(session.current)) }

pub fn start_debrief() { @current = :debriefing(Debrief(session.current, @form)) }

pub fn return_to_table() { @current = :playing }

pub fn try_again() {
  :debriefing(shown) = @current else return
  session.try_again_from(shown.move, shown.next_opponent)
  return_to_table()
}

// The new summit has the debrief's board, if that's showing one, and otherwise the table's.
pub fn begin_summit(opponent: Opponent, opener: Side) {
  if @current is :debriefing(shown) and shown.form.board() is some(board) { session.show(board) }
  return_to_table()
  session.begin(opponent, opener)
}

// The debrief's controls.

pub fn turn_to_move(move: Int) {
  if edit @current is :debriefing(shown) { shown.turn_to(move) }
}

pub fn choose_rival(rank: Rank) {
  if edit @current is :debriefing(shown) { shown.choose_rival(rank) }
}

// The reveal's controls.

pub fn turn_to_chapter(chosen: Int) { change_reveal((edit shown) => shown.turn_to(chosen)) }

pub fn pause() { change_reveal((edit shown) => shown.pause()) }

pub fn play_or_pause() { change_reveal((edit shown) => shown.play_or_pause()) }

fn change_reveal(change: fn(edit Reveal)) {
  if edit @current is :revealing(shown) {
    change(edit shown)
    if shown.chapter().form == :grid { @has_shown_grid = true }
  }
}

// It stops once the reveal is paused or left, or has come to its last chapter.
task run_reveal {
  run while @current is :revealing(running) and running.is_running

  while @current is :revealing(shown) and not shown.is_at_end() {
    await sleep(shown.chapter().reading_time())
    change_reveal((edit it) => it.advance())
  }
}
