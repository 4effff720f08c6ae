// The debrief that's open on the page.
import ./debrief { Debrief }
import ./form { Form }
import ./rival { Rank }
import ./summit { Summit }

pub var current: Debrief? = none

pub fn start(summit: Summit, form: Form) { @current = Debrief(summit, form) }

pub fn close() { @current = none }

pub fn turn_to(move: Int) {
  if edit @current is some(debrief) { debrief.turn_to(move) }
}

pub fn show(form: Form) {
  if edit @current is some(debrief) { debrief.show(form) }
}

pub fn choose_rival(rank: Rank) {
  if edit @current is some(debrief) { debrief.choose_rival(rank) }
}
