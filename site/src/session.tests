import test_tabs { BrowserTab, css, wait }

import ./grid { squares }
import ./helpers {
  call_summit, card, headline, number_of, open_debrief, open_summit, play_card, play_cards,
  play_road, play_square, road, subject_at, swap_to, turn_to_chapter,
}
import ./phrasebook { Subject }
import ./rival { Rank }
import ./sample_games { Turn, play_out, usual_draw, usual_loss }

with test_tabs

fn open_with_a_friend() -> BrowserTab {
  tab = open_summit()
  call_summit(tab, ["A friend"])
  tab
}

test "friends each play on their own board, and the story names them" {
  tab = open_with_a_friend()
  expect headline(tab) == "Blue's move."
  play_square(tab, 0, :cards)
  expect headline(tab) == "Red's move." and tab.count(css(".road-piece.open")) == 8
  play_square(tab, 3, :map)
  expect tab.texts(css(".seal")).sorted() == ["blue", "red"]
  expect tab.texts(css(".blue .seal")) == ["blue"]

  play_square(tab, 1, :cards)
  play_square(tab, 4, :map)
  play_square(tab, 2, :cards)
  expect headline(tab) == "Blue won!" and tab.count(css(".card-piece")) == 9
  tab.click("Reveal what happened")
  wait(8s)
  expect headline(tab) == "What Red faced" and tab.count(css(".road-piece.wanted.tint-2")) == 1
}

test "a second click doesn't make the friend's move for them" {
  tab = open_with_a_friend()
  tab.press_in(card(subject_at(tab, 0)), "enter")
  tab.press_in(card(subject_at(tab, 1)), "enter")
  wait(3s)
  expect tab.count(css(".minutes li")) == 1 and headline(tab) == "Red's move."
}

test "swapping by hand after a move doesn't swap twice" {
  tab = open_with_a_friend()
  tab.press_in(card(subject_at(tab, 0)), "enter")
  tab.click("Compliments")
  wait(4s)
  expect tab.count(css(".road-piece.open")) == 8
}

test "a new summit isn't swapped by the last one's move" {
  tab = open_with_a_friend()
  tab.press_in(card(subject_at(tab, 0)), "enter")
  call_summit(tab)
  wait(4s)
  expect tab.count(css(".card-piece.open")) == 9
}

// Each habit is a different way for blue to choose among the free squares.
fn game_against(rank: Rank, opener: Side, number: Number, habit: Square) -> List<Square> {
  start = Summit(Deal(number), :computer(rank), opener, :cards)
  play_out(start, [Turn { swaps: false, choice: habit }; 9]).0.game.moves
}

test "the page plays every move of the rival that was chosen" {
  (rank, opener) = (each(Rank.attache, Rank.consul, Rank.ambassador), each(Side.blue, Side.red))
  tab = open_summit()
  call_summit(tab, ["The {rank.title}", if opener == :blue { "You" } else { "Your rival" }])
  wait(2s)

  // No other rank would play this game, so a stand-in would show.
  number = number_of(tab)
  telling = squares
      .map(habit => Rank.all.map(it => game_against(it, opener, number, habit)))
      .first_where(games => Set.of(games).size == 3)
    else panic("the ranks all play alike")
  moves = telling[Int(rank)]

  for move, square in moves {
    is_blues = (move % 2 == 0) == (opener == :blue)
    if is_blues { play_square(tab, square, :cards) }
    stamp = tab.attribute(card(subject_at(tab, square)), "aria-description")
    expect stamp == if is_blues { "yours" } else { "theirs" }
  }

  expect tab.is_visible("Reveal what happened")
}

test "choosing the board that's already showing doesn't swap it" {
  tab = open_summit()
  tab.click("Complaints")
  wait(2s)
  expect tab.count(css(".card-piece.open")) == 9
}

test "only a road that can be claimed has a verge to click" {
  tab = open_with_a_friend()
  play_square(tab, 0, :cards)
  expect tab.count(css(".verge")) == 8
  tab.press_in(road(subject_at(tab, 4).road_name), "enter")
  expect tab.count(css(".road-piece")) == 9 and tab.count(css(".verge")) == 0
}

fn attempt_label(tab: BrowserTab) -> Text { tab.texts(css(".attempt")).join("") }

fn retry_move(tab: BrowserTab, number: Int) {
  tab.press_in("Move {number}", "enter")
  tab.click("Try again from here")
  wait(2s)
}

test "a lost game can be won at the second attempt, and lost in the same way at the third" {
  tab = open_debrief(usual_loss)
  first_minutes = tab.texts(css(".minutes li p"))
  expect attempt_label(tab) == ""
  tab.click("Try again from here")
  expect headline(tab) == "Your move." and attempt_label(tab) == "Attempt 2"
  expect tab.count(css(".card-piece.open")) == 7 and tab.count(css(".wanted, [data-taker]")) == 0
  expect tab.texts(css(".minutes li p")) == first_minutes[8..]

  play_cards(tab, [:speech, :garden, :railway])
  expect headline(tab) == "You won!"
  expect tab.texts(css(".red .subject")).sorted() == ["hotel is", "navy is", "weather is"]
  tab.click("Reveal what happened")
  expect headline(tab) == "Back to move 6" and attempt_label(tab) == "Attempt 2"
  tab.click("Back to the table")
  tab.click("Go over the game")
  expect headline(tab) == "Move 2, by the Consul" and not tab.is_visible("Try again from here")

  retry_move(tab, 3)
  play_card(tab, :railway)
  expect attempt_label(tab) == "Attempt 3" and tab.texts(css(".minutes li p")) == first_minutes[4..]

  call_summit(tab)
  expect attempt_label(tab) == ""
}

test "a move is tried again on the board that it was made on, and the minutes stay as they were" {
  tab = open_summit()
  play_card(tab, :parrot)
  swap_to(tab, "Compliments")
  play_road(tab, "Marvel Mile")
  swap_to(tab, "Complaints")
  play_card(tab, :coffee)
  tab.click("Go over the game")
  retry_move(tab, 3)
  expect tab.count(css(".road-piece.open")) == 7
  expect tab.texts(css(".minutes li p")) == [
    "Consul said How fragrant and timeless is Palace Parade!",
    "You heard Your hotel is smelly and ancient.",
    "You said Your parrot is lumpy, damp and late.",
    "Consul heard How shapely, dewy and unhurried is Phoenix Road!",
  ]
}

test "a game can be tried again and played on by keyboard alone" {
  tab = open_debrief(usual_loss)
  tab.press("tab")
  expect tab.is_focused("Try again from here")
  tab.press("enter")
  tab.press("tab")
  expect tab.is_focused("Complaints") and tab.count(css(".card-piece[tabindex='0']")) == 7
}

test "a reload starts the same boards afresh against the consul, as a first attempt" {
  tab = open_with_a_friend()
  number = number_of(tab)
  play_in_turn(tab, [0, 3, 1, 4, 2])
  tab.click("Go over the game")
  retry_move(tab, 2)
  expect attempt_label(tab) == "Attempt 2"
  tab.reload()
  expect number_of(tab) == number and attempt_label(tab) == ""
  play_square(tab, 4, :cards)
  expect tab.texts(css(".minutes small"))[..3] == ["Consul said", "You heard", "You said"]
}

// Blue opens on the cards, and red has the map.
fn play_in_turn(tab: BrowserTab, moves: [Square]) {
  for move, square in moves {
    play_square(tab, square, if move % 2 == 0 { :cards } else { :map })
  }
}

test "either friend can try any move again, and the screen goes on turning" {
  tab = open_with_a_friend()
  play_in_turn(tab, [4, 0, 2, 6, 3, 5, 1, 7, 8])
  tab.click("Go over the game")
  expect tab.has_text(css(".bubble"), "Both envoys were flawless.")
  expect tab.count(css(".minutes .badge")) == 0
  for number in 1..=9 {
    expect headline(tab).starts_with("Move {number},") and tab.is_visible("Try again from here")
    expect not tab.is_visible("Rival")
    tab.click("Next")
  }

  retry_move(tab, 4)
  expect headline(tab) == "Red's move." and tab.count(css(".road-piece.open")) == 6
  play_square(tab, 6, :map)
  expect headline(tab) == "Blue's move." and tab.count(css(".card-piece.open")) == 5
}

test "whichever friend opens gets the board that's showing" {
  tab = open_summit()
  swap_to(tab, "Compliments")
  call_summit(tab, ["A friend", each("You", "Your rival")])
  expect tab.count(css(".road-piece.open")) == 9
}

fn retry_against(tab: BrowserTab, number: Int, title: Str) {
  tab.press_in("Move {number}", "enter")
  tab.type("Rival", title)
  retry_move(tab, number)
}

// The rival's part in each move, from the first.
fn rivals_minuted(tab: BrowserTab) -> List<Text> {
  tab.texts(css(".minutes small")).filter(it => not it.starts_with("You ")).reversed()
}

// Claims a card, and returns the subject of the reply.
fn reply_to(tab: BrowserTab, subject: Subject) -> Text {
  play_card(tab, subject)
  tab.texts(css(".minutes .red .on-cards"))[0].split(' ').list()[1]
}

test "the attaché takes over a lost game, and the consul can take it back" {
  tab = open_debrief(usual_loss)
  expect headline(tab) == "Move 3, by you" and tab.value("Rival") == "consul"
  retry_against(tab, 3, "Attaché")
  expect attempt_label(tab) == "Attempt 2" and reply_to(tab, :railway) == "coffee"
  play_card(tab, :garden)
  expect headline(tab) == "You won!"
  expect rivals_minuted(tab)
    == ["Consul heard", "Consul said", "Attaché heard", "Attaché said", "Attaché heard"]

  tab.click("Go over the game")
  expect headline(tab) == "Move 4, by the Attaché"
  expect tab.is_visible(
    "The Attaché took the coffee, a gaffe that turned a win into a loss."
      + " The garden would have kept the win."
  )
  tab.press_in("Move 2", "enter")
  expect headline(tab) == "Move 2, by the Consul"
  expect tab.has_text(css(".bubble"), "The Consul took the hotel,")
  tab.click("Next")
  expect tab.value("Rival") == "attache"

  retry_against(tab, 3, "Consul")
  expect attempt_label(tab) == "Attempt 3" and reply_to(tab, :railway) == "garden"
  expect rivals_minuted(tab) == ["Consul heard", "Consul said", "Consul heard", "Consul said"]
}

test "the ambassador takes over from the first move, and a new summit starts on it" {
  tab = open_debrief(usual_loss)
  retry_against(tab, 1, "Ambassador")
  expect usual_loss.map(it => reply_to(tab, it)) == ["speech", "garden", "weather"]
  expect headline(tab) == "The Ambassador won!"
  tab.click("New summit")
  expect tab.is_checked("The Ambassador")
}

test "the ambassador finishes the consul's game, but won't go back to where that was lost" {
  tab = open_debrief(usual_loss)
  retry_against(tab, 5, "Ambassador")
  expect [Subject.navy, :castle].map(it => reply_to(tab, it)) == ["speech", "weather"]
  expect headline(tab) == "The Ambassador won!"
  expect rivals_minuted(tab) == [
    "Consul heard", "Consul said", "Consul heard", "Consul said",
    "Ambassador heard", "Ambassador said", "Ambassador heard", "Ambassador said",
  ]

  tab.click("Go over the game")
  expect headline(tab) == "Move 3, by you" and tab.value("Rival") == "ambassador"
  expect tab.is_disabled("Try again from here")
  for (number, title) in [(2, "Consul"), (4, "Consul"), (6, "Ambassador"), (8, "Ambassador")] {
    tab.press_in("Move {number}", "enter")
    expect headline(tab) == "Move {number}, by the {title}"
  }
}

test "left alone, the choice keeps the rival who finished, even from before they sat down" {
  tab = open_debrief(usual_loss)
  retry_against(tab, 5, "Attaché")
  play_card(tab, :coffee)
  expect headline(tab) == "The Attaché won!"
  tab.click("Go over the game")
  retry_move(tab, 3)
  expect reply_to(tab, :railway) == "coffee"
  expect rivals_minuted(tab) == ["Consul heard", "Consul said", "Attaché heard", "Attaché said"]
}

test "a rival who takes over makes the same reply on either board" {
  on_map = open_debrief(usual_draw)
  retry_against(on_map, 5, "Attaché")
  swap_to(on_map, "Compliments")
  play_road(on_map, "Eden Walk")
  expect on_map.texts(css(".minutes .red .on-map"))[0].ends_with(" is Eloquent Row!")
  play_road(on_map, "Marvel Mile")
  expect headline(on_map) == "You won!"

  on_cards = open_debrief(usual_draw)
  retry_against(on_cards, 5, "Attaché")
  expect reply_to(on_cards, :garden) == "speech"
}

test "the reveal doesn't name a rival who only heard the last move" {
  tab = open_debrief(usual_draw)
  retry_against(tab, 9, "Attaché")
  play_card(tab, :coffee)
  expect headline(tab) == "A diplomatic draw." and rivals_minuted(tab)[8] == "Attaché heard"

  tab.click("Reveal what happened")
  var told = ""
  for chapter in 1..=5 {
    turn_to_chapter(tab, chapter)
    told += tab.texts(css(".narration, [role=tab]")).join(" ")
  }

  expect told.contains("the Consul") and not told.contains("Attaché")
}
