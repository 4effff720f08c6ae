import test_tabs { BrowserTab, css, wait }

import ./helpers { headline, open_summit }

with test_tabs

fn open_with_a_friend() -> BrowserTab {
  tab = open_summit()
  tab.click("New summit")
  tab.click("A friend")
  tab.click("Begin")
  tab
}

// The square's tint picks out its road, whichever boards were dealt.
fn road(square: Square) -> Text { css(".road-piece.tint-{square}") }

fn card(tab: BrowserTab, square: Square) -> Text {
  number = tab.address().replace("/?summit=", "").to_int() else panic("there's no number")
  css(".card-piece", showing: Deal(number).boards.cards[square].subject.name)
}

fn claim_piece(tab: BrowserTab, piece: Str) {
  tab.press_in(piece, "enter")
  wait(3s)
}

test "friends each play on their own board, and the story names them" {
  tab = open_with_a_friend()
  expect headline(tab) == "Blue's move."
  claim_piece(tab, card(tab, 0))
  expect headline(tab) == "Red's move." and tab.count(css(".road-piece.open")) == 8
  claim_piece(tab, road(3))
  expect tab.texts(css(".seal")).sorted() == ["blue", "red"]

  claim_piece(tab, card(tab, 1))
  claim_piece(tab, road(4))
  claim_piece(tab, card(tab, 2))
  expect headline(tab) == "Blue won!" and tab.count(css(".card-piece")) == 9
  tab.click("Reveal what happened")
  wait(8s)
  expect headline(tab) == "What Red faced" and tab.count(css(".road-piece.wanted.tint-2")) == 1
}

test "a second click doesn't make the friend's move for them" {
  tab = open_with_a_friend()
  tab.press_in(card(tab, 0), "enter")
  claim_piece(tab, card(tab, 1))
  expect tab.count(css(".minutes li")) == 1 and headline(tab) == "Red's move."
}

test "swapping by hand after a move doesn't swap twice" {
  tab = open_with_a_friend()
  tab.press_in(card(tab, 0), "enter")
  tab.click("Compliments")
  wait(4s)
  expect tab.count(css(".road-piece.open")) == 8
}

test "a new summit isn't swapped by the last one's move" {
  tab = open_with_a_friend()
  tab.press_in(card(tab, 0), "enter")
  tab.click("New summit")
  tab.click("Begin")
  wait(4s)
  expect tab.count(css(".card-piece.open")) == 9
}
