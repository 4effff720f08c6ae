// Trying again from the debrief, against the same rival.
import test_tabs { css }

import ./helpers {
  attempt_label, call_summit, headline, open_debrief, open_summit, play_card, play_cards, play_road,
  retry_move, swap_to,
}
import ./sample_games { usual_loss }

with test_tabs

test "a lost game can be won at the second attempt, and lost in the same way at the third" {
  tab = open_debrief(usual_loss)
  first_minutes = tab.texts(css(".minutes li p"))
  expect attempt_label(tab) == ""
  tab.click("Try again from here")
  expect headline(tab) == "Your move." and attempt_label(tab) == "Attempt 2"
  expect tab.count(css(".card-piece.open")) == 7 and tab.count(css(".wanted, [data-taker]")) == 0
  expect tab.texts(css(".minutes li p")) == first_minutes[8..]

  play_cards(tab, [:speech, :garden, :railway])
  expect headline(tab) == "You won!"
  expect tab.texts(css(".red .subject")).sorted() == ["hotel is", "navy is", "weather is"]
  tab.click("Reveal what happened")
  expect headline(tab) == "Back to move 6" and attempt_label(tab) == "Attempt 2"
  tab.click("Back to the table")
  tab.click("Go over the game")
  expect headline(tab) == "Move 2, by the Consul" and not tab.is_visible("Try again from here")

  retry_move(tab, 3)
  play_card(tab, :railway)
  expect attempt_label(tab) == "Attempt 3" and tab.texts(css(".minutes li p")) == first_minutes[4..]

  call_summit(tab)
  expect attempt_label(tab) == ""
}

test "a move is tried again on the board that it was made on, and the minutes stay as they were" {
  tab = open_summit()
  play_card(tab, :parrot)
  swap_to(tab, "Compliments")
  play_road(tab, "Marvel Mile")
  swap_to(tab, "Complaints")
  play_card(tab, :coffee)
  tab.click("Go over the game")
  retry_move(tab, 3)
  expect tab.count(css(".road-piece.open")) == 7
  expect tab.texts(css(".minutes li p")) == [
    "Consul said How fragrant and timeless is Palace Parade!",
    "You heard Your hotel is smelly and ancient.",
    "You said Your parrot is lumpy, damp and late.",
    "Consul heard How shapely, dewy and unhurried is Phoenix Road!",
  ]
}

test "a game can be tried again and played on by keyboard alone" {
  tab = open_debrief(usual_loss)
  tab.press("tab")
  expect tab.is_focused("Try again from here")
  tab.press("enter")
  tab.press("tab")
  expect tab.is_focused("Complaints") and tab.count(css(".card-piece[tabindex='0']")) == 7
}
