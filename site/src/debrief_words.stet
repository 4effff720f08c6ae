// What the interpreter says about the move that a debrief is showing.
import ./debrief { Debrief }
import ./grid { Square }
import ./wording { listed, maker_of, piece_name, sentence }

pub fn title(debrief: Debrief) -> Text { "Move {debrief.move + 1}, by {maker(debrief)}" }

pub fn remarks(debrief: Debrief) -> Text {
  var sentences = [judgment(debrief)] + advice(debrief)
  if debrief.move == 0 and debrief.is_flawless() {
    sentences.insert(0, "both envoys were flawless")
  }

  sentences.map(words => sentence(words)).join(" ")
}

fn judgment(debrief: Debrief) -> Text {
  verdict = debrief.verdicts[debrief.move]
  deed = "{maker(debrief)} took {any_of(debrief, [debrief.summit.game.moves[debrief.move]])}"
  if verdict.is_gaffe() {
    "{deed}, a gaffe that turned a {verdict.before.name} into a {verdict.after.name}"
  } else if debrief.has_move(debrief.move + 1) {
    "{deed}, which was no gaffe. With perfect play, the prospect was still a {verdict.after.name}"
  } else {
    "{deed}, which was no gaffe. It ended the game with a {verdict.after.name}"
  }
}

fn advice(debrief: Debrief) -> List<Text> {
  verdict = debrief.verdicts[debrief.move]
  kept = "{any_of(debrief, verdict.offered)} would have kept the {verdict.before.name}"
  won = "{any_of(debrief, verdict.missed_wins)} would have won at once"
  match (verdict.offered.is_empty(), verdict.missed_wins.is_empty()) {
    (true, true) => []
    (true, false) => [won]
    (false, true) => [kept]
    (false, false) if verdict.offered == verdict.missed_wins => ["{won}, and so kept the win"]
    (false, false) => [kept, won]
  }
}

fn maker(debrief: Debrief) -> Text { maker_of(debrief.summit, debrief.move) }

// The names are sorted, since the order of the squares would hint at the grid.
fn any_of(debrief: Debrief, squares: [Square]) -> Text {
  board = debrief.form.board() else :cards
  listed(squares.map(square => piece_name(debrief.summit.deal, square, board)).sorted(), "or")
}
