import test_tabs { css, wait }

import ./helpers {
  call_summit, card, headline, interpreters_words, open_reveal, open_summit, play_card, swap_to,
}
import ./rival { Rank }
import ./sample_games { count_unwinnable_summits, usual_loss }

with test_tabs

test "a new summit has new boards, and the rival and opener that were chosen" {
  tab = open_summit()
  play_card(tab, :parrot)
  swap_to(tab, "Compliments")
  roads = tab.texts(css(".road-name"))
  call_summit(tab, ["The Ambassador", "Your rival"])
  expect headline(tab) == "The Ambassador is thinking…"
  expect tab.count(css(".road-name")) == 9 and tab.texts(css(".road-name")) != roads
  expect tab.count(css(".minutes li")) == 0
  wait(2s)
  expect tab.count(css(".road-piece.red")) == 1 and tab.count(css(".road-piece.blue")) == 0

  tab.click("New summit")
  expect tab.is_checked("The Ambassador") and tab.is_checked("Your rival")
}

test "canceling or pressing Escape keeps the game, and forgets the choices" {
  tab = open_summit()
  play_card(tab, :parrot)
  tab.click("New summit")
  tab.click("The Attaché")
  if each(true, false) { tab.click("Cancel") } else { tab.press("escape") }
  expect tab.texts(css(".docket")) == ["Summit No. 7"] and tab.count(css(".minutes li")) == 2
  expect tab.texts(css(".blue .subject")) == ["parrot is"]
  tab.click("New summit")
  expect tab.is_checked("The Consul")
}

test "with a friend, the interpreter's advice is to look away" {
  tab = open_summit()
  play_card(tab, :parrot)
  expect interpreters_words(tab).ends_with("Swap boards whenever you wish.")
  call_summit(tab, ["A friend"])
  expect interpreters_words(tab).ends_with("compliments. Look away while they play!")
}

test "a rival who was thinking doesn't move in the next summit" {
  tab = open_summit()
  tab.click(card(:parrot))
  call_summit(tab)
  wait(5s)
  expect headline(tab) == "Your move." and tab.count(css(".card-piece.open")) == 9
}

test "a new summit ends the story of the last one" {
  tab = open_reveal(usual_loss)
  wait(14s)
  call_summit(tab)
  wait(30s)
  expect headline(tab) == "Your move." and tab.count(css(".card-piece.open")) == 9
}

// The simulated browser's first draw used to deal summit 2870, whichever was on the page.
test "a new summit never has the boards of the last one" {
  tab = open_summit(2870)
  call_summit(tab)
  expect tab.texts(css(".docket")) != ["Summit No. 2870"] and tab.count(css(".docket")) == 1
}

test "the first move can be given away, and taken back" {
  tab = open_summit()
  for opener in ["Your rival", "You"] {
    call_summit(tab, [opener])
    expect headline(tab) == if opener == "You" { "Your move." } else { "The Consul is thinking…" }
  }
}

test "the dialog gives each rival's reputation, and says when the consul can be beaten" {
  tab = open_summit()
  tab.click("New summit")
  for (title, words) in [
    ("The Attaché", "Takes a win, but never notices a threat."),
    ("The Consul", "Blocks threats and lays traps. Can be beaten if you speak first."),
    ("The Ambassador", "Never loses. A draw is an honor."),
    ("A friend", "Share this screen, with a board each. You are Blue."),
  ] {
    expect tab.texts(css(".choice:has([aria-label='{title}']) small")) == [words]
  }
}

test "a rival can be beaten in every summit, except as its reputation warns" {
  set_time_limit(120s)

  (rank, opener) = (Rank.all[each(0..Rank.all.size)], each(Side.blue, Side.red))
  words = reputation(:computer(rank))
  is_warned =
    words.contains("Never loses") or (opener == :red and words.contains("if you speak first"))
  if not is_warned { expect count_unwinnable_summits(rank, opener) == 0 }
}
