// What the interpreter says in the reveal, and what each chapter shows: one threat in three forms.
import ./form { Form, form_of }
import ./scene { Scene, scene_of }
import ./summit { Board, Summit }
import ./turning_point { Threat, TurningPoint }
import ./wording { listed, maker_of, piece_name, sentence, called }

// The short titles all show from the start, so they mustn't give the grid away.
pub data Chapter { title: Text, short_title: Text, text: Text, form: Form, scene: Scene }

pub fn Chapter.reading_time(self) -> Duration { 3500ms + 40ms * @text.size }

const secret =
  "Lay the cards out properly, and every grievance is a straight line. So is every town."
    + " You have been playing noughts and crosses"

pub fn tell(summit: Summit) -> List<Chapter> {
  require summit.game.is_over()
  claim if turning_point.find(summit.game) is some(point) { shows(result, point, summit) }
  claim every chapter in result {
    identical(chapter.scene.deal, summit.deal) and not chapter.scene.is_playable
  }

  claim result.last() is some(last)
    and last.form == :grid
    and last.scene.position == summit.game.position

  point = turning_point.find(summit.game) else return quiet_draw(summit)
  board = summit.made_on[point.move]

  // The computer never passes up a win, so a threat of its own is always from the move before.
  threatener = maker_of(summit, point.move - 1)
  defender = maker_of(summit, point.move)
  plain = Scene { ..scene_of(summit), position: summit.game.position_after(point.move), lit: [] }
  lit = Scene { ..plain, lit: point.threats().map(threat => threat.line) }
  [
    Chapter {
      title: "Back to move {point.move + 1}",
      short_title: "Spot it",
      text: sentence("{threatener} needed just one more") + " Can you spot it?",
      form: form_of(board),
      scene: plain,
    },
    Chapter {
      title: "What {defender} faced",
      short_title: "The threat",
      text: "{the_threat(summit, point, board)} {the_answer(summit, point, board)}",
      form: form_of(board),
      scene: lit,
    },
    Chapter {
      title: "What {threatener} saw",
      short_title: "Other side",
      text: why_it_was_plain(summit, point.threat, board.other()),
      form: form_of(board.other()),
      scene: lit,
    },
    Chapter {
      title: interpreters_title,
      short_title: "The secret",
      text: "{secret}, and that was two in a row.",
      form: :grid,
      scene: lit,
    },
    ending(summit),
  ]
}

// The story goes back to just before the answer, on the board that the answer was made on. It then
// lights the threat there, on the other board and on the grid.
spec fn shows(chapters: [Chapter], point: TurningPoint, summit: Summit) -> Bool {
  faced = summit.made_on.get(point.move) else return false
  [before, there, across, hidden, _] = chapters else return false
  before.form == form_of(faced)
    and there.form == form_of(faced)
    and across.form == form_of(faced.other())
    and hidden.form == :grid
    and every chapter in chapters[..4] {
      chapter.scene.position == summit.game.position_after(point.move)
    }
    and before.scene.lit.is_empty()
    and every chapter in chapters[1..4] {
      match point.fate {
        :lost(:doubled(second) | :beatable(second, _)) =>
          chapter.scene.lit == [point.threat.line, second.line]
        else => chapter.scene.lit == [point.threat.line]
      }
    }
}

const interpreters_title = "What the interpreter saw"

fn the_threat(summit: Summit, point: TurningPoint, board: Board) -> Text {
  threat = point.threat
  pair = wording.what_joins(summit.deal, threat.held(), threat.line, board)
  so = if board == :cards { "So is" } else { "So does" }
  "{sentence(pair)} {so} {piece_name(summit.deal, threat.gap, board)}, which was still free."
}

fn the_answer(summit: Summit, point: TurningPoint, board: Board) -> Text {
  defender = maker_of(summit, point.move)
  taken = piece_name(summit.deal, summit.game.moves[point.move], board)
  match point.fate {
    :lost(:missed) => sentence("{defender} took {taken} instead")
    :blocked(:in_time) => sentence("{defender} took it just in time")
    :blocked(:needless(win)) => sentence(
      "{defender} took it, but could have won instead, with {piece_name(summit.deal, win, board)}"
    )
    :lost(:doubled(second)) => sentence(
      "{piece_name(summit.deal, second.gap, board)} would have won too, and {defender}"
        + " couldn't take both"
    )
    :lost(:beatable(second, win)) => sentence(
      "{piece_name(summit.deal, second.gap, board)} would have won too, but {defender}"
        + " could have won first, with {piece_name(summit.deal, win, board)}"
    )
    :blocked(:spared(move, win)) => sentence(
      "{defender} took it, but {maker_of(summit, move)} could have won with"
        + " {piece_name(summit.deal, win, board)} at move {move + 1}"
    )
  }
}

fn why_it_was_plain(summit: Summit, threat: Threat, board: Board) -> Text {
  deal = summit.deal
  held = listed(threat.held().map(square => piece_name(deal, square, board)))
  gap = piece_name(deal, threat.gap, board)
  word = deal.grievances[threat.line].name
  match board {
    :map => "On the map, “{word}” isn't small print on three scattered cards. It's one place."
      + " {held} already ran into {deal.town(threat.line).title}, and {gap} was the only other way in."
    :cards => "On the cards, there are no winding roads to trace. {deal.town(threat.line).title} is"
      + " just the word “{word}”, typed on {held}, and there it was again on {gap}."
  }
}

fn ending(summit: Summit) -> Chapter {
  verdict = match summit.game.outcome() {
    some(:won(side)) => sentence("{called(summit.opponent, side)} got three in a row")
    else => "Every line was blocked, as it tends to be in noughts and crosses."
  }

  Chapter {
    title: "How it ended",
    short_title: "The end",
    text: "{verdict} Each line has its grievance at one end, and my translation at the other.",
    form: :grid,
    scene: scene_of(summit),
  }
}

fn quiet_draw(summit: Summit) -> List<Chapter> {
  scene = scene_of(summit)
  [
    Chapter {
      title: "Not one threat",
      short_title: "No threat",
      text: "Nobody ever came within a move of winning. It was a model of diplomacy.",
      form: form_of(summit.showing),
      scene,
    },
    Chapter {
      title: "Across the table",
      short_title: "Other side",
      text: "It looked just as peaceful from the other side.",
      form: form_of(summit.showing.other()),
      scene,
    },
    Chapter {
      title: interpreters_title,
      short_title: "The secret",
      text: "{secret}.",
      form: :grid,
      scene,
    },
    ending(summit),
  ]
}
