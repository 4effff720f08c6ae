// Two friends who share the screen.
import test_tabs { css, wait }

import ./helpers {
  call_summit, card, headline, open_summit, open_with_a_friend, play_in_turn, play_square,
  retry_move, subject_at, swap_to,
}

with test_tabs

test "friends each play on their own board, and the story names them" {
  tab = open_with_a_friend()
  expect headline(tab) == "Blue's move."
  play_square(tab, 0, :cards)
  expect headline(tab) == "Red's move." and tab.count(css(".road-piece.open")) == 8
  play_square(tab, 3, :map)
  expect tab.texts(css(".seal")).sorted() == ["blue", "red"]
  expect tab.texts(css(".blue .seal")) == ["blue"]

  play_square(tab, 1, :cards)
  play_square(tab, 4, :map)
  play_square(tab, 2, :cards)
  expect headline(tab) == "Blue won!" and tab.count(css(".card-piece")) == 9
  tab.click("Reveal what happened")
  wait(8s)
  expect headline(tab) == "What Red faced" and tab.count(css(".road-piece.wanted.tint-2")) == 1
}

test "whichever friend opens gets the board that's showing" {
  tab = open_summit()
  swap_to(tab, "Compliments")
  call_summit(tab, ["A friend", each("You", "Your rival")])
  expect tab.count(css(".road-piece.open")) == 9
}

test "a second click doesn't make the friend's move for them" {
  tab = open_with_a_friend()
  tab.press_in(card(subject_at(tab, 0)), "enter")
  tab.press_in(card(subject_at(tab, 1)), "enter")
  wait(3s)
  expect tab.count(css(".minutes li")) == 1 and headline(tab) == "Red's move."
}

test "swapping by hand after a move doesn't swap twice" {
  tab = open_with_a_friend()
  tab.press_in(card(subject_at(tab, 0)), "enter")
  tab.click("Compliments")
  wait(4s)
  expect tab.count(css(".road-piece.open")) == 8
}

test "a new summit isn't swapped by the last one's move" {
  tab = open_with_a_friend()
  tab.press_in(card(subject_at(tab, 0)), "enter")
  call_summit(tab)
  wait(4s)
  expect tab.count(css(".card-piece.open")) == 9
}

test "either friend can try any move again, and the screen goes on turning" {
  tab = open_with_a_friend()
  play_in_turn(tab, [4, 0, 2, 6, 3, 5, 1, 7, 8])
  tab.click("Go over the game")
  expect tab.has_text(css(".bubble"), "Both envoys were flawless.")
  expect tab.count(css(".minutes .badge")) == 0
  for number in 1..=9 {
    expect headline(tab).starts_with("Move {number},") and tab.is_visible("Try again from here")
    expect not tab.is_visible("Rival")
    tab.click("Next")
  }

  retry_move(tab, 4)
  expect headline(tab) == "Red's move." and tab.count(css(".road-piece.open")) == 6
  play_square(tab, 6, :map)
  expect headline(tab) == "Blue's move." and tab.count(css(".card-piece.open")) == 5
}
