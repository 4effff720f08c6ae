import random { Rng }
import test_tabs { BrowserTab, css, wait }

import ./deal { Deal }
import ./grid { Square }
import ./helpers {
  call_summit, card, free_cards, headline, number_of, open_debrief, open_on_phone, open_summit,
  play_card, play_cards, play_road, play_square, promised_screens, road, swap_to,
}
import ./sample_games { usual_draw, usual_loss }

with test_tabs

test "every move is minuted as it was said and heard, with the newest first" {
  tab = open_summit()
  expect tab.has_text(css(".minutes"), "Nothing has been said yet.")
  play_card(tab, :parrot)
  swap_to(tab, "Compliments")
  play_road(tab, "Marvel Mile")
  expect not tab.has_text(css(".minutes"), "Nothing has been said yet.")
  expect tab.texts(css(".minutes li p")) == [
    "Consul said Your garden is late, dull and ancient.",
    "You heard How unhurried, restful and timeless is Eden Walk!",
    "You said How lively and unhurried is Marvel Mile!",
    "Consul heard Your railway is loud and late.",
    "Consul said How fragrant and timeless is Palace Parade!",
    "You heard Your hotel is smelly and ancient.",
    "You said Your parrot is lumpy, damp and late.",
    "Consul heard How shapely, dewy and unhurried is Phoenix Road!",
  ]
}

// Each square's card and road in summit 7, and what's said in claiming them.
const phrases: List<(Text, Text, Text, Text)> = [
  ("parrot", "lumpy, damp and late", "Phoenix Road", "shapely, dewy and unhurried"),
  ("railway", "loud and late", "Marvel Mile", "lively and unhurried"),
  ("garden", "late, dull and ancient", "Eden Walk", "unhurried, restful and timeless"),
  ("castle", "lumpy and smelly", "Majestic Mall", "shapely and fragrant"),
  ("speech", "loud, dull, smelly and damp", "Eloquent Row", "lively, restful, fragrant and dewy"),
  ("hotel", "smelly and ancient", "Palace Parade", "fragrant and timeless"),
  ("weather", "lumpy, dull and wobbly", "Halcyon Drive", "shapely, restful and nimble"),
  ("coffee", "loud and wobbly", "Nectar Street", "lively and nimble"),
  ("navy", "damp, ancient and wobbly", "Gallant Quay", "dewy, timeless and nimble"),
]

test "each card is heard as its own road, and claims it" {
  (subject, grievances, road_name, virtues) = phrases[each(0..9)]
  tab = open_summit()
  tab.click("Your {subject} is {grievances}")
  expect tab.texts(css(".minutes li p"))
    == ["You said Your {subject} is {grievances}.", "Consul heard How {virtues} is {road_name}!"]
  swap_to(tab, "Compliments")
  expect tab.texts(css(".blue .road-name")) == [road_name]
}

test "each road is heard as its own card, and claims it" {
  (subject, grievances, road_name, virtues) = phrases[each(0..9)]
  tab = open_summit()
  swap_to(tab, "Compliments")
  tab.press_in(road(road_name), "enter")
  expect tab.texts(css(".minutes li p"))
    == ["You said How {virtues} is {road_name}!", "Consul heard Your {subject} is {grievances}."]
  swap_to(tab, "Complaints")
  expect tab.texts(css(".blue .subject")) == ["{subject} is"]
  expect tab.texts(css(".blue .grievance")).join(", ") == grievances.replace(" and ", ", ")
}

test "a whole game that red opens is minuted with the right speaker and board for each move" {
  tab = open_summit()
  call_summit(tab, ["A friend", "Your rival"])
  deal = Deal(number_of(tab))

  // The boards would alternate if they were left alone, so most of these take a swap.
  moves: List<(Square, Board)> = [
    (0, :cards), (4, :cards), (8, :map), (1, :map), (7, :map), (6, :map), (2, :cards), (5, :cards),
    (3, :map),
  ]

  var expected = List<Text>()
  for move, (square, board) in moves {
    swap_to(tab, if board == :cards { "Complaints" } else { "Compliments" })
    play_square(tab, square, board)

    (speaker, hearer) = if move % 2 == 0 { ("Red", "Blue") } else { ("Blue", "Red") }
    expected.insert(0, "{speaker} said {wording.speech(deal, square, board)}")
    expected.insert(1, "{hearer} heard {wording.speech(deal, square, board.other())}")
    expect tab.texts(css(".minutes li p")) == expected
  }
}

test "the minutes mark the gaffes, in the debrief only" {
  tab = open_debrief(usual_loss)
  expect tab.texts(css(".minutes li:has(.badge) button")) == ["Move 3", "Move 2"]
  expect tab.texts(css(".minutes .badge")) == ["Gaffe", "Gaffe"]
  tab.click("Back to the table")
  tab.click(css(".minutes li:first-child"))
  expect tab.count(css(".minutes .badge, .minutes button")) == 0
  expect headline(tab) == "The Consul won!"
  tab.click("Reveal what happened")
  expect tab.count(css(".minutes .badge, .minutes button")) == 0
}

test "a move can be chosen in the minutes, by pointer or key" {
  tab = open_debrief(usual_loss)
  expect tab.texts(css(".minutes [aria-current=step]")) == ["Move 3"]
  tab.click(css(".minutes q", text: "Your coffee is loud and wobbly."))
  expect headline(tab) == "Move 5, by you"
  tab.press_in("Move 2", each("enter", "space"))
  expect headline(tab) == "Move 2, by the Consul" and tab.is_focused("Move 2")
  expect tab.texts(css(".minutes [aria-current=step]")) == ["Move 2"]
}

const newest = ".minutes li:first-child"

// All of the newest entry is inside the minutes, and on the screen.
fn expect_newest_to_show(tab: BrowserTab, height: Int) {
  (minutes, entry) = (tab.bounding_box(css(".minutes")), tab.bounding_box(css(newest)))
  expect entry.y >= max(minutes.y, 0.0)
  expect entry.y + entry.height <= min(minutes.y + minutes.height, F64(height))
}

test "an upright tablet shows the newest move whole, as said and as heard" {
  (width, height) = each((820, 1180), (834, 1194))
  tab = open_on_phone(7, width, height)
  play_cards(tab, [:parrot, :castle])
  expect tab.texts(css("{newest} q")) == [
    "How shapely, restful and nimble is Halcyon Drive!",
    "Your weather is lumpy, dull and wobbly.",
  ]
  expect_newest_to_show(tab, height)
}

test "beside the board, the minutes show the newest move whole, and use the free height" {
  set_time_limit(120s)

  // This summit's weather has one of the longest entries. Whoever takes it here moves last.
  is_over = each(false, true)
  tab = open_on_phone(672, 1280, 800)
  play_cards(tab, [:crown, :anthem, :coffee])
  if is_over { play_card(tab, :railway) } else { tab.click(card(:weather)) }

  for (width, height) in promised_screens() {
    tab.resize(width, height)
    [board, minutes, oldest] = tab.bounding_boxes(css(".stage, .minutes, .minutes li:last-child"))
      else panic("a part is missing")
    if minutes.x < board.x + board.width { continue }

    expect_newest_to_show(tab, height)

    // They don't scroll until they've reached the page's bottom margin.
    expect minutes.y + minutes.height >= min(oldest.y + oldest.height, F64(height) - 24.0)
  }

  expect tab.has_text(css(newest), "Your weather is late, costly, ancient and smelly.")
}

// Where the minutes are below the board, this scrolls the page.
fn scroll_to_oldest(tab: BrowserTab) { tab.scroll_by(css(".minutes ol"), 0.0, 5000.0) }

fn expect_to_show(tab: BrowserTab, height: Int, words: Str) {
  expect tab.has_text(css(newest), words)
  expect_newest_to_show(tab, height)
  expect_board_to_show(tab, height)
}

fn expect_board_to_show(tab: BrowserTab, height: Int) {
  board = tab.bounding_box(css(".stage"))
  expect board.y >= 0.0 and board.y + board.height <= F64(height)
}

test "trying again brings the minutes back to their newest entry, and they follow the attempt" {
  (width, height) = each((844, 390), (1024, 768), (820, 1180))
  tab = open_on_phone(7, width, height)
  play_cards(tab, usual_draw)
  tab.click("Go over the game")
  scroll_to_oldest(tab)
  tab.click("Move 5")
  tab.click("Try again from here")
  expect_to_show(tab, height, "Your weather is lumpy, dull and wobbly.")
  tab.click(card(:garden))
  expect_to_show(tab, height, "Your garden is late, dull and ancient.")
  wait(2s)
  expect_to_show(tab, height, "Your railway is loud and late.")
}

test "a move by either envoy brings back minutes that were scrolled during play" {
  tab = open_on_phone(7, 844, 390)
  play_cards(tab, [:parrot, :castle, :garden])
  scroll_to_oldest(tab)
  expect tab.bounding_box(css(newest)).y < 0.0
  tab.click(card(:navy))
  expect_to_show(tab, 390, "Your navy is damp, ancient and wobbly.")
  scroll_to_oldest(tab)
  wait(2s)
  expect_to_show(tab, 390, "Your speech is loud, dull, smelly and damp.")
}

test "on an upright phone, new moves never scroll the page" {
  tab = open_on_phone(7, 360, 640)
  title = tab.bounding_box(css("h1"))
  for subject in usual_draw[..4] {
    tab.click(card(subject))
    expect_board_to_show(tab, 640)
    wait(2s)
    expect_board_to_show(tab, 640)
    expect tab.bounding_box(css("h1")) == title
  }
}

test "below the board, a reply brings back a page that was scrolled past the newest entry" {
  tab = open_on_phone(7, 360, 640)
  play_cards(tab, [:parrot, :castle, :garden])
  tab.click(card(:navy))
  scroll_to_oldest(tab)
  expect tab.bounding_box(css(newest)).y < 0.0
  wait(2s)
  expect_to_show(tab, 640, "Your speech is loud, dull, smelly and damp.")
}

// Scrolls at random, and takes a step after which the newest entry has to begin in sight. The page
// may only have moved toward the board.
fn expect_to_return(tab: BrowserTab, edit rng: Rng, height: Int, step: fn()) {
  if tab.count(css(newest)) > 0 {
    tab.scroll_by(css(".minutes ol"), 0.0, F64(rng.between(50, 1200)))
  }

  before = tab.bounding_box(css("h1"))
  step()
  expect tab.bounding_box(css("h1")).y >= before.y or tab.bounding_box(css(".stage")).y >= 0.0
  if tab.count(css(newest)) > 0 {
    top = max(tab.bounding_box(css(".minutes")).y, 0.0)
    expect top <= tab.bounding_box(css(newest)).y < F64(height)
  }
}

test "however the minutes are scrolled, each move and each attempt brings the newest into sight" {
  set_time_limit(120s)

  (width, height) = each((360, 640), (720, 540), (844, 390), (1024, 768))
  (rival, opener) =
    each(("The Ambassador", "You"), ("The Consul", "Your rival"), ("A friend", "You"))
  var rng = random.new(width)
  tab = open_on_phone(7, width, height)
  call_summit(tab, [rival, opener])

  for _ in 0..2 {
    while not tab.is_visible("Go over the game") {
      if headline(tab).ends_with("thinking…") {
        expect_to_return(tab, edit rng, height, () => wait(2s))
        continue
      }

      swap_to(tab, "Complaints")
      free = free_cards(tab)
      chosen = free[rng.below(free.size)]
      expect_to_return(tab, edit rng, height, () => tab.click(card(chosen)))
      if rival == "A friend" { wait(2s) }
    }

    tab.click("Go over the game")
    tab.click("Move {if opener == "You" { 5 } else { 4 }}")
    expect_to_return(tab, edit rng, height, () => tab.click("Try again from here"))
  }
}
