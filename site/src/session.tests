import test_tabs { BrowserTab, css, wait }

import ./helpers { headline, number_of, open_summit }
import ./rival { Rank }

with test_tabs

fn open_with_a_friend() -> BrowserTab {
  tab = open_summit()
  tab.click("New summit")
  tab.click("A friend")
  tab.click("Begin")
  tab
}

// The square's tint picks out its road, whichever boards were dealt.
fn road(square: Square) -> Text { css(".road-piece.tint-{square}") }

fn card(tab: BrowserTab, square: Square) -> Text {
  css(".card-piece", showing: Deal(number_of(tab)).boards.cards[square].subject.name)
}

fn claim_piece(tab: BrowserTab, piece: Str) {
  tab.press_in(piece, "enter")
  wait(3s)
}

test "friends each play on their own board, and the story names them" {
  tab = open_with_a_friend()
  expect headline(tab) == "Blue's move."
  claim_piece(tab, card(tab, 0))
  expect headline(tab) == "Red's move." and tab.count(css(".road-piece.open")) == 8
  claim_piece(tab, road(3))
  expect tab.texts(css(".seal")).sorted() == ["blue", "red"]
  expect tab.texts(css(".blue .seal")) == ["blue"]

  claim_piece(tab, card(tab, 1))
  claim_piece(tab, road(4))
  claim_piece(tab, card(tab, 2))
  expect headline(tab) == "Blue won!" and tab.count(css(".card-piece")) == 9
  tab.click("Reveal what happened")
  wait(8s)
  expect headline(tab) == "What Red faced" and tab.count(css(".road-piece.wanted.tint-2")) == 1
}

test "a second click doesn't make the friend's move for them" {
  tab = open_with_a_friend()
  tab.press_in(card(tab, 0), "enter")
  claim_piece(tab, card(tab, 1))
  expect tab.count(css(".minutes li")) == 1 and headline(tab) == "Red's move."
}

test "swapping by hand after a move doesn't swap twice" {
  tab = open_with_a_friend()
  tab.press_in(card(tab, 0), "enter")
  tab.click("Compliments")
  wait(4s)
  expect tab.count(css(".road-piece.open")) == 8
}

test "a new summit isn't swapped by the last one's move" {
  tab = open_with_a_friend()
  tab.press_in(card(tab, 0), "enter")
  tab.click("New summit")
  tab.click("Begin")
  wait(4s)
  expect tab.count(css(".card-piece.open")) == 9
}

// Each habit is a different way for blue to choose among the free squares.
fn game_against(rank: Rank, opener: Side, number: Number, habit: Int) -> List<Square> {
  var summit = Summit(Deal(number), :computer(rank), opener, :cards)
  summit.let_rival_move()
  while not summit.game.is_over() {
    free = summit.game.position.free_squares()
    expect summit.pick(free[habit % free.size])
    summit.let_rival_move()
  }

  summit.game.moves
}

test "the page plays every move of the rival that was chosen" {
  (rank, opener) = (each(Rank.attache, Rank.consul, Rank.ambassador), each(Side.blue, Side.red))
  tab = open_summit()
  tab.click("New summit")
  tab.click("The {rank.title}")
  if opener == :red { tab.click("Your rival") }
  tab.click("Begin")
  wait(2s)

  // No other rank would play this game, so a stand-in would show.
  number = number_of(tab)
  telling = List
      .filled_by(30, habit => Rank.all.map(it => game_against(it, opener, number, habit)))
      .first_where(games => Set.of(games).size == 3)
    else panic("the ranks all play alike")
  moves = telling[Int(rank)]

  for move, square in moves {
    is_blues = (move % 2 == 0) == (opener == :blue)
    if is_blues { claim_piece(tab, card(tab, square)) }
    stamp = tab.attribute(card(tab, square), "aria-description")
    expect stamp == if is_blues { "yours" } else { "theirs" }
  }

  expect tab.is_visible("Reveal what happened")
}

test "choosing the board that's already showing doesn't swap it" {
  tab = open_summit()
  tab.click("Complaints")
  wait(2s)
  expect tab.count(css(".card-piece.open")) == 9
}

test "only a road that can be claimed has a verge to click" {
  tab = open_with_a_friend()
  claim_piece(tab, card(tab, 0))
  expect tab.count(css(".verge")) == 8
  tab.press_in(road(4), "enter")
  expect tab.count(css(".road-piece")) == 9 and tab.count(css(".verge")) == 0
}
