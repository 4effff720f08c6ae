import ./deal { Deal }
import ./grid { Square }

// Plays summit 7 against the consul. Its grid is drawn in helpers.tests.
fn played(board: Board, picks: [Square]) -> Summit {
  var summit = Summit(Deal(7), :computer(:consul), :blue, board)
  for square in picks {
    expect summit.pick(square)
    summit.let_rival_move()
  }

  summit
}

test "a threat that was missed on the cards is shown on the map" {
  chapters = tell(played(:cards, [0, 1, 7]))
  expect chapters.map(chapter => chapter.form) == [:cards, :cards, :map, :grid, :grid]
  expect chapters.map(chapter => chapter.title) == [
    "Back to move 5",
    "What you faced",
    "What the Consul saw",
    "What the interpreter saw",
    "How it ended",
  ]
  expect chapters[0].text == "The Consul needed just one more. Can you spot it?"
  expect chapters[1].text
    == "The garden and the hotel are both ancient. So is the navy, which was still free."
      + " You took the coffee instead."
  expect chapters[2].text.ends_with(
    "Eden Walk and Palace Parade already ran into Old Timeless, and Gallant Quay was the only other way in."
  )
  expect chapters[4].text.starts_with("The Consul got three in a row.")
}

test "the story starts on the board where the threat was missed, whatever is showing now" {
  var summit = played(:map, [0, 1, 7])
  summit.swap_boards()
  chapters = tell(summit)
  expect chapters.map(chapter => chapter.form) == [:map, :map, :cards, :grid, :grid]
  expect chapters[1].text
    == "Eden Walk and Palace Parade both reach Old Timeless. So does Gallant Quay, which was"
      + " still free. You took Nectar Street instead."
  expect chapters[2].text.ends_with(
    "“ancient”, typed on the garden and the hotel, and there it was again on the navy."
  )
}

test "a winner sees their double threat as the rival had to face it" {
  chapters = tell(played(:cards, [0, 4, 2, 1]))
  expect chapters[1].title == "What the Consul faced" and chapters[2].title == "What you saw"
  expect chapters[1].text
    == "Phoenix Road and Eden Walk both reach Little Hurry. So does Marvel Mile, which was still"
      + " free. Halcyon Drive would have won too, and the Consul couldn't take both."
  expect chapters.map(chapter => chapter.scene.lit) == [[], [0, 7], [0, 7], [0, 7], [0]]
}

test "a draw tells of a block" {
  chapters = tell(played(:cards, [0, 8, 3, 2, 7]))
  expect chapters[1].text
    == "The speech and the weather are both dull. So is the garden, which was still free."
      + " You took it just in time."
  expect chapters[4].text.starts_with("Every line was blocked")
}

test "a draw without a threat still shows all three boards" {
  var summit = Summit(Deal(7), :friend, :blue, :map)
  for square in [0, 1, 2, 3, 7, 8, 5, 4, 6] { expect summit.pick(square) }
  chapters = tell(summit)
  expect chapters[0].title == "Not one threat"
  expect chapters.map(chapter => chapter.form) == [:map, :cards, :grid, :grid]
  expect chapters.all(chapter => chapter.scene.lit.is_empty())
}
