// Playing at the table, from the first claim to the result.
import test_tabs { BrowserTab, css, wait }

import ./helpers {
  card, chapter_tab, headline, named_screens, open_after, open_debrief, open_on_phone, open_summit,
  play_card, play_cards, promised_screens, swap_to, turn_to_chapter,
}
import ./phrasebook { Subject }
import ./sample_games { usual_draw, usual_loss, usual_win }

with test_tabs

test "each card prints its subject and its grievances" {
  tab = open_summit()
  expect tab.texts(css(".subject"))[..3] == ["parrot is", "railway is", "weather is"]
  expect tab.count(css(".subject")) == 9
  expect tab.texts(css(".grievance"))[..8]
    == ["lumpy", "damp", "late", "loud", "late", "lumpy", "dull", "wobbly"]
}

test "the goal and the interpreter's advice are for the board that's showing" {
  tab = open_summit()
  expect tab.is_visible("Claim three cards that share a grievance.")
  expect tab.has_text(css(".bubble"), "Your rival has a map, and hears only compliments.")
  swap_to(tab, "Compliments")
  expect tab.is_visible("Claim three roads that meet at a town.")
  expect tab.has_text(css(".bubble"), "Your rival has cards, and hears only complaints.")
}

test "a claim is stamped, and the rival answers it" {
  tab = open_summit()
  expect headline(tab) == "Your move."
  tab.click("Your parrot is lumpy, damp and late")
  expect tab.texts(css(".blue .subject")) == ["parrot is"]
  expect headline(tab) == "The Consul is thinking…"
  wait(2s)
  expect tab.texts(css(".blue .seal")) == ["yours"] and tab.texts(css(".red .seal")) == ["theirs"]
  expect headline(tab) == "Your move."
}

test "nothing can be claimed out of turn, or twice" {
  tab = open_summit()
  tab.double_click(card(:parrot))
  tab.press_in(card(:navy), "enter")
  wait(2s)
  tab.press_in(css(".card-piece.red"), "enter")
  wait(2s)
  expect tab.texts(css(".blue .subject")) == ["parrot is"] and tab.count(css(".red .subject")) == 1
}

test "a card can be claimed from the keyboard" {
  tab = open_summit()
  tab.press_in(card(:navy), each("enter", "space"))
  expect tab.texts(css(".blue .subject")) == ["navy is"]
}

test "a win is explained and picked out on either board, and ends the game" {
  tab = open_after(usual_win)
  expect headline(tab) == "You won!"
  expect tab.is_visible("The parrot, the railway and the garden are all late.")
  expect tab.texts(css(".tag")) == ["late", "late", "late"]
  expect tab.texts(css(".card-piece:not(.dim) .subject"))
    == ["parrot is", "railway is", "garden is"]
  expect tab.count(css(".open")) == 0

  swap_to(tab, "Compliments")
  expect tab.is_visible("Phoenix Road, Marvel Mile and Eden Walk all reach Little Hurry.")
  expect tab.texts(css(".marked .town-name")) == ["Little Hurry"]
  expect tab.texts(css(".road-piece:not(.dim)")) == ["Phoenix Road", "Marvel Mile", "Eden Walk"]
}

test "a loss and a draw are announced" {
  lost = open_after(usual_loss)
  expect headline(lost) == "The Consul won!"
  expect lost.is_visible("The garden, the hotel and the navy are all ancient.")

  drawn = open_after(usual_draw)
  expect headline(drawn) == "A diplomatic draw." and drawn.count(css(".dim")) == 0
}

test "the page fits a phone, with the story's words and picture both in view" {
  tab = open_summit()
  tab.resize(360, 780)
  play_cards(tab, usual_loss)
  expect not tab.overflows_horizontally(css("html"))
  tab.click("Reveal what happened")
  tab.click(chapter_tab(3))
  (words, picture) = (tab.bounding_box(css(".narration")), tab.bounding_box(css(".stage")))
  expect picture.y + picture.height - words.y < 640.0
  expect not tab.overflows_horizontally(css("html"))
}

// All but the minutes is on the screen, nothing covers the board, and it's big enough to read.
fn expect_to_fit(tab: BrowserTab, width: Int, height: Int) {
  board = tab.bounding_box(css(".stage"))
  expect board.width >= 340.0 and board.height >= 340.0 and board.height.is_near(board.width, 0.5)

  parts = tab.bounding_boxes(
    css(
      "h1, .docket, .attempt, .masthead button, .briefing :is(h2, p, button, select), .bubble, [role=tab]"
    )
  )
  expect parts.size >= 7 and not parts.any(part => part.overlaps(board))
  for box in parts + [board] {
    expect box.x >= 0.0 and box.x + box.width <= F64(width)
    expect box.y >= 0.0 and box.y + box.height <= F64(height)
  }
}

test "on a phone, held either way, the board and its words and controls are all in view" {
  set_time_limit(120s)

  (width, height) = each((360, 640), (844, 390))

  // The first is the usual loss. The others have a long chapter, and a verdict that offers six
  // roads.
  games: List<(Int, List<Subject>)> = [
    (7, usual_loss),
    (2, [:navy, :railway, :cake]),
    (2, [:navy, :museum, :railway]),
  ]
  (number, picks) = games[each(0..games.size)]
  tab = open_on_phone(number, width, height)
  for subject in picks {
    expect_to_fit(tab, width, height)
    play_card(tab, subject)
  }

  expect_to_fit(tab, width, height)
  tab.click("Reveal what happened")
  for chapter in 1..=5 {
    turn_to_chapter(tab, chapter)
    expect_to_fit(tab, width, height)
  }

  tab.click("Go over the game")
  tab.click("Compliments")
  for move in 1..=6 {
    // This scrolls down to the minutes, so the page has to bring the verdict back.
    tab.click("Move {move}")
    expect_to_fit(tab, width, height)
  }

  tab.click("Back")
  tab.click("Try again from here")
  expect_to_fit(tab, width, height)
  expect not tab.overflows_horizontally(css("html"))
}

fn expect_to_fit_everywhere(tab: BrowserTab) {
  for (width, height) in promised_screens() {
    tab.resize(width, height)
    expect_to_fit(tab, width, height)
  }
}

test "on every screen, play fits, and so do a result and a long chapter" {
  set_time_limit(120s)

  stop = each("play", "result", "chapter")
  tab = open_on_phone(2, 360, 640)
  play_cards(tab, [:navy, :railway])
  if stop != "play" { play_card(tab, :cake) }
  swap_to(tab, "Compliments")
  if stop == "chapter" {
    tab.click("Reveal what happened")
    turn_to_chapter(tab, 3)
  }

  expect_to_fit_everywhere(tab)
}

test "on every screen, the debrief fits with a long verdict and the ambassador's refusal" {
  set_time_limit(120s)

  tab = open_on_phone(1, 360, 640)
  play_cards(tab, [:navy, :anthem, :coffee, :museum, :castle])
  tab.click("Go over the game")
  tab.click("Move 1")
  tab.type("Rival", "Attaché")
  tab.click("Try again from here")

  // Only the attaché leaves a win to pass up so early, which makes the longest kind of verdict.
  play_cards(tab, [:navy, :soup, :anthem, :coffee])
  tab.click("Go over the game")
  tab.click("Compliments")
  tab.click("Move 5")
  tab.type("Rival", "Ambassador")
  expect tab.has_text(css(".bubble"), "would have won at once") and tab.is_visible(css(".refusal"))
  expect_to_fit_everywhere(tab)
}

test "on folding phones and tablets too, a loss fits from its first move to the refusal" {
  set_time_limit(120s)

  (width, height) = named_screens[each(0..named_screens.size)]
  tab = open_on_phone(7, width, height)
  for subject in usual_loss {
    expect_to_fit(tab, width, height)
    play_card(tab, subject)
  }

  expect_to_fit(tab, width, height)
  tab.click("Reveal what happened")
  for chapter in 1..=5 {
    turn_to_chapter(tab, chapter)
    expect_to_fit(tab, width, height)
  }

  tab.click("Go over the game")
  expect_to_fit(tab, width, height)
  tab.type("Rival", "Ambassador")
  expect headline(tab) == "Move 3, by you" and tab.is_visible(css(".refusal"))
  expect_to_fit(tab, width, height)
}

test "in a narrow column beside the board, the choice of rival isn't cut short" {
  tab = open_debrief(usual_loss)
  tab.resize(360, 640)
  on_phone = tab.bounding_box("Rival").width
  for (width, height) in [(700, 540), (720, 540), (801, 700)] {
    tab.resize(width, height)
    expect tab.bounding_box("Rival").width >= on_phone
  }
}

test "nothing that's clicked or pressed at random breaks the page" {
  set_time_limit(120s)

  // The random steps are the same on every run, so each of these starts them somewhere else.
  tab = open_summit()
  start = each("cards", "map", "ending", "story", "debrief")
  if start == "map" { swap_to(tab, "Compliments") }
  if start != "cards" and start != "map" { play_cards(tab, usual_loss) }
  if start == "story" { tab.click("Reveal what happened") }
  if start == "debrief" { tab.click("Go over the game") }
  tab.run_random_steps(30)
}
