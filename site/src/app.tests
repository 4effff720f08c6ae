// Playing at the table, from the first claim to the result.
import test_tabs { css, wait }

import ./helpers {
  card, headline, interpreters_words, open_after, open_summit, play_cards, swap_to,
}
import ./sample_games { draw_without_a_threat, usual_draw, usual_loss, usual_win }

with test_tabs

test "each card prints its subject and its grievances" {
  tab = open_summit()
  expect tab.texts(css(".subject"))[..3] == ["parrot is", "railway is", "weather is"]
  expect tab.count(css(".subject")) == 9
  expect tab.texts(css(".grievance"))[..8]
    == ["lumpy", "damp", "late", "loud", "late", "lumpy", "dull", "wobbly"]
}

test "the goal and the interpreter's advice are for the board that's showing" {
  tab = open_summit()
  expect tab.is_visible("Claim three cards that share a grievance.")
  expect tab.has_text(css(".bubble"), "Your rival has a map, and hears only compliments.")
  swap_to(tab, "Compliments")
  expect tab.is_visible("Claim three roads that meet at a town.")
  expect tab.has_text(css(".bubble"), "Your rival has cards, and hears only complaints.")
}

test "a claim is stamped, and the rival answers it" {
  tab = open_summit()
  expect headline(tab) == "Your move."
  tab.click("Your parrot is lumpy, damp and late")
  expect tab.texts(css(".blue .subject")) == ["parrot is"]
  expect headline(tab) == "The Consul is thinking…"
  wait(2s)
  expect tab.texts(css(".blue .seal")) == ["yours"] and tab.texts(css(".red .seal")) == ["theirs"]
  expect headline(tab) == "Your move."
}

test "nothing can be claimed out of turn, or twice" {
  tab = open_summit()
  tab.double_click(card(:parrot))
  tab.press_in(card(:navy), "enter")
  wait(2s)
  tab.press_in(css(".card-piece.red"), "enter")
  wait(2s)
  expect tab.texts(css(".blue .subject")) == ["parrot is"] and tab.count(css(".red .subject")) == 1
}

test "a card can be claimed from the keyboard" {
  tab = open_summit()
  tab.press_in(card(:navy), each("enter", "space"))
  expect tab.texts(css(".blue .subject")) == ["navy is"]
}

test "a win is explained and picked out on either board, and ends the game" {
  tab = open_after(usual_win)
  expect headline(tab) == "You won!"
  expect tab.is_visible("The parrot, the railway and the garden are all late.")
  expect tab.texts(css(".tag")) == ["late", "late", "late"]
  expect tab.texts(css(".card-piece:not(.dim) .subject"))
    == ["parrot is", "railway is", "garden is"]
  expect tab.count(css(".open")) == 0

  swap_to(tab, "Compliments")
  expect tab.is_visible("Phoenix Road, Marvel Mile and Eden Walk all reach Little Hurry.")
  expect tab.texts(css(".marked .town-name")) == ["Little Hurry"]
  expect tab.texts(css(".road-piece:not(.dim)")) == ["Phoenix Road", "Marvel Mile", "Eden Walk"]
}

test "a move that completes two sets has one explained, and both picked out" {
  tab = open_summit(3)
  play_cards(tab, [:railway, :museum, :parrot, :speech, :coffee])
  expect headline(tab) == "You won!"
  expect tab.is_visible("The parrot, the museum and the coffee are all cold.")
  expect tab.texts(css(".tag")) == ["cold", "cold", "cold", "costly", "costly", "costly"]
  expect tab.texts(css(".card-piece:not(.dim) .subject")).sorted()
    == ["coffee is", "museum is", "parrot is", "railway is", "speech is"]

  swap_to(tab, "Compliments")
  expect tab.texts(css(".marked .town-name")) == ["Great Bracing", "Upper Crust"]
}

test "a loss and a draw are announced" {
  lost = open_after(usual_loss)
  expect headline(lost) == "The Consul won!"
  expect lost.is_visible("The garden, the hotel and the navy are all ancient.")

  drawn = open_after(usual_draw)
  expect headline(drawn) == "A diplomatic draw." and drawn.count(css(".dim")) == 0
}

test "a draw is explained, and the interpreter then hints at her secret" {
  tab = open_after(draw_without_a_threat)
  expect tab.texts(css(".minutes .red .on-cards")).reversed() == [
    "Your hotel is smelly and ancient.",
    "Your weather is lumpy, dull and wobbly.",
    "Your railway is loud and late.",
    "Your speech is loud, dull, smelly and damp.",
  ]
  expect headline(tab) == "A diplomatic draw."
  expect tab.is_visible("Everything has been said, and nobody holds a set of three.")
  expect interpreters_words(tab)
    == "My work is done, so I can tell you a secret. Neither of you saw the real board."
}

test "nothing that's clicked or pressed at random breaks the page" {
  set_time_limit(120s)

  // The random steps are the same on every run, so each of these starts them somewhere else.
  tab = open_summit()
  start = each("cards", "map", "ending", "story", "debrief")
  if start == "map" { swap_to(tab, "Compliments") }
  if start != "cards" and start != "map" { play_cards(tab, usual_loss) }
  if start == "story" { tab.click("Reveal what happened") }
  if start == "debrief" { tab.click("Go over the game") }
  tab.run_random_steps(30)
}
