// The debrief on the page. What it says in each kind of game is in debrief_words.tests.
import test_tabs { BrowserTab, css, wait }

import ./helpers {
  call_summit, chapter_tab, free_cards, headline, interpreters_words, open_after, open_debrief,
  open_reveal, open_summit, play_card, swap_to, turn_to_chapter,
}
import ./sample_games { draw_without_a_threat, usual_loss }

with test_tabs

test "the debrief is only offered once the game is over" {
  tab = open_summit()
  play_card(tab, :parrot)
  expect not tab.is_visible("Go over the game")
  play_card(tab, :railway)
  play_card(tab, :coffee)
  expect tab.is_visible("Go over the game")
}

test "a loss is shown just before the last gaffe, with the better cards lit" {
  tab = open_debrief(usual_loss)
  expect headline(tab) == "Move 3, by you"
  expect interpreters_words(tab)
    == "You took the railway, a gaffe that turned a win into a loss."
      + " The garden, the speech or the weather would have kept the win."
  expect tab.texts(css(".blue .subject")) == ["parrot is"]
  expect tab.texts(css(".red .subject")) == ["hotel is"]
  expect tab.texts(css("[data-taker=blue]:has(.taking) .subject")) == ["railway is"]
  expect tab.texts(css(".wanted .subject")).sorted() == ["garden is", "speech is", "weather is"]
  expect tab.count(css(".open, .dim, .tag")) == 0

  tab.click("Back")
  expect headline(tab) == "Move 2, by the Consul" and tab.count(css(".red .subject")) == 0
  expect tab.texts(css("[data-taker=red] .subject")) == ["hotel is"]
  expect tab.texts(css(".wanted .subject")) == ["speech is"]
}

test "Back and Next step through the moves by keyboard, and stop at the ends" {
  tab = open_debrief(usual_loss)
  expect tab.is_focused("Next")
  for number in [4, 5, 6, 6] {
    tab.press("enter")
    expect headline(tab).starts_with("Move {number},") and tab.count(css(".wanted")) == 0
    expect tab.count(css(".seal")) == number - 1 and tab.is_disabled("Next") == (number == 6)
  }

  tab.press("shift+tab")
  for number in [5, 4, 3, 2, 1, 1] {
    tab.press("space")
    expect headline(tab).starts_with("Move {number},") and tab.is_disabled("Back") == (number == 1)
  }

  expect tab.is_focused("Back")
}

test "a swap keeps the move, and uses the roads' names" {
  tab = open_debrief(usual_loss)
  swap_to(tab, "Compliments")
  expect headline(tab) == "Move 3, by you"
    and interpreters_words(tab).starts_with("You took Marvel Mile,")
  expect tab.texts(css("[data-taker] .road-name")) == ["Marvel Mile"]
  expect tab.texts(css(".wanted .road-name")) == ["Eden Walk", "Eloquent Row", "Halcyon Drive"]
  expect tab.texts(css("[role=tab]")) == ["Complaints", "Compliments"]
}

test "it opens on the view that was showing, and leaves the table just as it was" {
  (first, other, piece) =
    each(("Complaints", "Compliments", ".card-piece"), ("Compliments", "Complaints", ".road-piece"))
  tab = open_after(usual_loss)
  swap_to(tab, first)
  table = tab.screen()

  tab.click("Go over the game")
  expect tab.count(css("{piece}.wanted")) == 3
  tab.press_in(css("{piece}[data-taker]"), "enter")
  tab.click("Back")
  swap_to(tab, other)
  tab.click("Back to the table")
  wait(5s)
  expect tab.screen() == table and tab.is_focused("Reveal what happened")
  expect tab.count(css("{piece}.blue")) == 3 and tab.count(css(".wanted, [data-taker]")) == 0

  tab.click("Go over the game")
  expect headline(tab) == "Move 3, by you"
}

test "a new summit ends the debrief, on the board that it was showing" {
  tab = open_debrief(usual_loss)
  swap_to(tab, "Compliments")
  tab.click("New summit")
  tab.click("Cancel")
  expect headline(tab) == "Move 3, by you"
  call_summit(tab)
  expect headline(tab) == "Your move." and tab.count(css(".road-piece.open")) == 9
}

test "the reveal's last chapter offers the debrief, which then has the grid" {
  tab = open_debrief(usual_loss)
  tab.click("Back to the table")
  tab.click("Reveal what happened")
  expect not tab.is_visible("Go over the game")
  wait(50s)
  tab.click("Go over the game")
  expect headline(tab) == "Move 3, by you"
    and interpreters_words(tab).starts_with("You took the railway,")
  expect tab.texts(css("[role=tab]")) == ["Complaints", "Compliments", "Grid"]
  expect tab.texts(css(".tile:has(.mark) .typed")) == ["parrot", "hotel"]
  expect tab.texts(css(".tile[data-taker=blue]:has(.taking) .typed")) == ["railway"]
  expect tab.texts(css(".tile.wanted .typed")) == ["garden", "speech", "weather"]
  expect tab.count(css(".strike, .faded")) == 0

  tab.press_in("Grid", "left")
  wait(2s)
  expect tab.count(css(".road-piece.wanted")) == 3
  swap_to(tab, "Grid")
  expect tab.count(css(".tile.wanted")) == 3 and headline(tab) == "Move 3, by you"

  tab.click("Back to the table")
  wait(2s)
  expect headline(tab) == "The Consul won!" and tab.count(css(".card-piece")) == 9
  expect tab.texts(css("[role=tab]")) == ["Complaints", "Compliments"]
}

test "a reveal that's left before it comes to the grid keeps the secret" {
  (chapter, is_by_itself) = each((3, false), (4, false), (5, false), (3, true), (4, true))
  tab = open_debrief(usual_loss)
  tab.click("Back to the table")
  tab.click("Reveal what happened")
  if not is_by_itself { turn_to_chapter(tab, chapter) }
  while tab.attribute(chapter_tab(chapter), "aria-selected") != "true" { wait(1s) }

  tab.click("Back to the table")
  tab.click("Go over the game")
  wait(3s)
  expect tab.is_visible("Grid") == (chapter > 3) and tab.count(css(".card-piece")) == 9
}

test "a reveal without a threat gives the grid away a chapter sooner" {
  chapter = each(2, 3)
  tab = open_reveal(draw_without_a_threat)
  turn_to_chapter(tab, chapter)
  tab.click("Back to the table")
  tab.click("Go over the game")
  expect tab.is_visible("Compliments") and tab.is_visible("Grid") == (chapter == 3)
}

// Takes the first free card until the game is over, and opens the debrief.
fn go_over_any_game(tab: BrowserTab) {
  while not tab.is_visible("Go over the game") { play_card(tab, free_cards(tab)[0]) }
  tab.click("Go over the game")
}

test "the grid stays known in a new summit, until the page is reloaded" {
  tab = open_debrief(usual_loss)
  tab.click("Back to the table")
  tab.click("Reveal what happened")
  turn_to_chapter(tab, 5)
  tab.click("Go over the game")
  call_summit(tab)
  expect tab.count(css(".card-piece.open")) == 9 and not tab.is_visible("Grid")
  go_over_any_game(tab)
  expect tab.is_visible("Grid")

  tab.reload()
  go_over_any_game(tab)
  expect not tab.is_visible("Grid")
}

test "a new summit that's called from the grid has the table's board" {
  tab = open_debrief(usual_loss)
  tab.click("Back to the table")
  swap_to(tab, "Compliments")
  tab.click("Reveal what happened")
  turn_to_chapter(tab, 5)
  tab.click("Go over the game")
  expect tab.texts(css("[role=tab][aria-selected=true]")) == ["Grid"]
  call_summit(tab)
  expect tab.count(css(".road-piece.open")) == 9
}
