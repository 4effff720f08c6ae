// The summit that's on the page: its rival's moves, its address and reloading it.
import test_tabs { css, open_tab, wait }

import ./grid { squares }
import ./helpers {
  attempt_label, call_summit, card, number_of, open_summit, open_with_a_friend, play_in_turn,
  play_square, retry_move, road, subject_at, swap_to,
}
import ./rival { Rank }
import ./sample_games { Turn, play_out }

with test_tabs

// Each habit is a different way for blue to choose among the free squares.
fn game_against(rank: Rank, opener: Side, number: Number, habit: Square) -> List<Square> {
  start = Summit(Deal(number), :computer(rank), opener, :cards)
  play_out(start, [Turn { swaps: false, choice: habit }; 9]).0.game.moves
}

test "the page plays every move of the rival that was chosen" {
  (rank, opener) = (each(Rank.attache, Rank.consul, Rank.ambassador), each(Side.blue, Side.red))
  tab = open_summit()
  call_summit(tab, ["The {rank.title}", if opener == :blue { "You" } else { "Your rival" }])
  wait(2s)

  // No other rank would play this game, so a stand-in would show.
  number = number_of(tab)
  telling = squares
      .map(habit => Rank.all.map(it => game_against(it, opener, number, habit)))
      .first_where(games => Set.of(games).size == 3)
    else panic("the ranks all play alike")
  moves = telling[Int(rank)]

  for move, square in moves {
    is_blues = (move % 2 == 0) == (opener == :blue)
    if is_blues { play_square(tab, square, :cards) }
    stamp = tab.attribute(card(subject_at(tab, square)), "aria-description")
    expect stamp == if is_blues { "yours" } else { "theirs" }
  }

  expect tab.is_visible("Reveal what happened")
}

test "the rival makes the same replies on the map, and through swaps while it's thinking" {
  tab = open_summit()
  swap_to(tab, "Compliments")
  pause = each(300ms, 2s)
  for name in ["Phoenix Road", "Majestic Mall", "Eden Walk", "Gallant Quay", "Nectar Street"] {
    tab.press_in(road(name), "enter")
    tab.click("Complaints")
    wait(pause)
    swap_to(tab, "Compliments")
  }

  // These are the railway, the speech, the hotel and the weather, as in the usual draw.
  expect tab.texts(css(".red .road-name"))
    == ["Marvel Mile", "Eloquent Row", "Palace Parade", "Halcyon Drive"]
}

test "choosing the board that's already showing doesn't swap it" {
  tab = open_summit()
  tab.click("Complaints")
  wait(2s)
  expect tab.count(css(".card-piece.open")) == 9
}

test "links to the first and the last summit open them" {
  number = each(1, 9999)
  tab = open_summit(number)
  expect tab.texts(css(".docket")) == ["Summit No. {number}"] and number_of(tab) == number
  expect tab.texts(css(".subject")).sorted()
    == Deal(number).boards.cards.map(it => "{it.subject.name} is").sorted()
}

test "a link with a bad number still opens a summit, and becomes a link to that one" {
  tab = open_tab("/?summit={each("0", "10000", "soup", "")}")
  expect tab.count(css(".card-piece")) == 9
  expect 1 <= number_of(tab) <= 9999
  expect tab.texts(css(".docket")) == ["Summit No. {number_of(tab)}"]
}

test "the address is a link to the same boards" {
  tab = open_summit()
  call_summit(tab)
  friend = open_tab(tab.address(), browser: "friend")
  expect friend.texts(css(".card-piece")) == tab.texts(css(".card-piece"))
  expect tab.texts(css(".docket")) == [tab.address().replace("/?summit=", "Summit No. ")]
}

test "a reload starts the same boards afresh against the consul, as a first attempt" {
  tab = open_with_a_friend()
  number = number_of(tab)
  play_in_turn(tab, [0, 3, 1, 4, 2])
  tab.click("Go over the game")
  retry_move(tab, 2)
  expect attempt_label(tab) == "Attempt 2"
  tab.reload()
  expect number_of(tab) == number and attempt_label(tab) == ""
  play_square(tab, 4, :cards)
  expect tab.texts(css(".minutes small"))[..3] == ["Consul said", "You heard", "You said"]
}
