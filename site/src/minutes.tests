import test_tabs { css }

import ./deal { Deal }
import ./grid { Square }
import ./helpers {
  call_summit, headline, number_of, open_debrief, open_summit, play_card, play_road, play_square,
  road, swap_to,
}
import ./sample_games { usual_loss }

with test_tabs

test "every move is minuted as it was said and heard, with the newest first" {
  tab = open_summit()
  expect tab.has_text(css(".minutes"), "Nothing has been said yet.")
  play_card(tab, :parrot)
  swap_to(tab, "Compliments")
  play_road(tab, "Marvel Mile")
  expect not tab.has_text(css(".minutes"), "Nothing has been said yet.")
  expect tab.texts(css(".minutes li p")) == [
    "Consul said Your garden is late, dull and ancient.",
    "You heard How unhurried, restful and timeless is Eden Walk!",
    "You said How lively and unhurried is Marvel Mile!",
    "Consul heard Your railway is loud and late.",
    "Consul said How fragrant and timeless is Palace Parade!",
    "You heard Your hotel is smelly and ancient.",
    "You said Your parrot is lumpy, damp and late.",
    "Consul heard How shapely, dewy and unhurried is Phoenix Road!",
  ]
}

// Each square's card and road in summit 7, and what's said in claiming them.
const phrases: List<(Text, Text, Text, Text)> = [
  ("parrot", "lumpy, damp and late", "Phoenix Road", "shapely, dewy and unhurried"),
  ("railway", "loud and late", "Marvel Mile", "lively and unhurried"),
  ("garden", "late, dull and ancient", "Eden Walk", "unhurried, restful and timeless"),
  ("castle", "lumpy and smelly", "Majestic Mall", "shapely and fragrant"),
  ("speech", "loud, dull, smelly and damp", "Eloquent Row", "lively, restful, fragrant and dewy"),
  ("hotel", "smelly and ancient", "Palace Parade", "fragrant and timeless"),
  ("weather", "lumpy, dull and wobbly", "Halcyon Drive", "shapely, restful and nimble"),
  ("coffee", "loud and wobbly", "Nectar Street", "lively and nimble"),
  ("navy", "damp, ancient and wobbly", "Gallant Quay", "dewy, timeless and nimble"),
]

test "each card is heard as its own road, and claims it" {
  (subject, grievances, road_name, virtues) = phrases[each(0..9)]
  tab = open_summit()
  tab.click("Your {subject} is {grievances}")
  expect tab.texts(css(".minutes li p"))
    == ["You said Your {subject} is {grievances}.", "Consul heard How {virtues} is {road_name}!"]
  swap_to(tab, "Compliments")
  expect tab.texts(css(".blue .road-name")) == [road_name]
}

test "each road is heard as its own card, and claims it" {
  (subject, grievances, road_name, virtues) = phrases[each(0..9)]
  tab = open_summit()
  swap_to(tab, "Compliments")
  tab.press_in(road(road_name), "enter")
  expect tab.texts(css(".minutes li p"))
    == ["You said How {virtues} is {road_name}!", "Consul heard Your {subject} is {grievances}."]
  swap_to(tab, "Complaints")
  expect tab.texts(css(".blue .subject")) == ["{subject} is"]
  expect tab.texts(css(".blue .grievance")).join(", ") == grievances.replace(" and ", ", ")
}

test "a whole game that red opens is minuted with the right speaker and board for each move" {
  tab = open_summit()
  call_summit(tab, ["A friend", "Your rival"])
  deal = Deal(number_of(tab))

  // The boards would alternate if they were left alone, so most of these take a swap.
  moves: List<(Square, Board)> = [
    (0, :cards), (4, :cards), (8, :map), (1, :map), (7, :map), (6, :map), (2, :cards), (5, :cards),
    (3, :map),
  ]

  var expected = List<Text>()
  for move, (square, board) in moves {
    swap_to(tab, if board == :cards { "Complaints" } else { "Compliments" })
    play_square(tab, square, board)

    (speaker, hearer) = if move % 2 == 0 { ("Red", "Blue") } else { ("Blue", "Red") }
    expected.insert(0, "{speaker} said {wording.speech(deal, square, board)}")
    expected.insert(1, "{hearer} heard {wording.speech(deal, square, board.other())}")
    expect tab.texts(css(".minutes li p")) == expected
  }
}

test "the minutes mark the gaffes, in the debrief only" {
  tab = open_debrief(usual_loss)
  expect tab.texts(css(".minutes li:has(.badge) button")) == ["Move 3", "Move 2"]
  expect tab.texts(css(".minutes .badge")) == ["Gaffe", "Gaffe"]
  tab.click("Back to the table")
  tab.click(css(".minutes li:first-child"))
  expect tab.count(css(".minutes .badge, .minutes button")) == 0
  expect headline(tab) == "The Consul won!"
  tab.click("Reveal what happened")
  expect tab.count(css(".minutes .badge, .minutes button")) == 0
}

test "a move can be chosen in the minutes, by pointer or key" {
  tab = open_debrief(usual_loss)
  expect tab.texts(css(".minutes [aria-current=step]")) == ["Move 3"]
  tab.click(css(".minutes q", text: "Your coffee is loud and wobbly."))
  expect headline(tab) == "Move 5, by you"
  tab.press_in("Move 2", each("enter", "space"))
  expect headline(tab) == "Move 2, by the Consul" and tab.is_focused("Move 2")
  expect tab.texts(css(".minutes [aria-current=step]")) == ["Move 2"]
}
