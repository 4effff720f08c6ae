// The reveal on the page. What it says in each kind of game is in reveal_words.tests.
import test_tabs { css, wait }

import ./blend { Blend }
import ./deal { Deal }
import ./geometry { svg_path }
import ./helpers {
  chapter_tab, headline, interpreters_words, open_reveal, open_summit, play_card, turn_to_chapter,
}
import ./poses
import ./sample_games { draw_by_a_needless_block, draw_without_a_threat, usual_loss, usual_win }

with test_tabs

test "the story is only offered once the game is over" {
  tab = open_summit()
  play_card(tab, :parrot)
  expect not tab.is_visible("Reveal what happened")
  play_card(tab, :railway)
  play_card(tab, :coffee)
  expect tab.is_focused("Reveal what happened")
}

test "the story plays through by itself, and can be watched again" {
  tab = open_reveal(usual_loss)
  var seen: List<Text> = []
  for _ in 0..60 {
    if not seen.has(headline(tab)) { seen.push(headline(tab)) }
    wait(1s)
  }

  expect seen == [
    "Back to move 5",
    "What you faced",
    "What the Consul saw",
    "What the interpreter saw",
    "How it ended",
  ]
  tab.click("Watch again")
  expect headline(tab) == "Back to move 5"
  wait(7s)
  expect headline(tab) == "What you faced"
}

test "the same threat is drawn on the cards, the map and the grid" {
  tab = open_reveal(usual_loss)
  expect tab.texts(css(".red .subject")) == ["garden is", "hotel is"]
  expect tab.count(css(".dim, .open, .tag")) == 0

  turn_to_chapter(tab, 2)
  expect tab.texts(css(".tag")) == ["ancient", "ancient", "ancient"]
  expect tab.texts(css(".wanted .subject")) == ["navy is"]

  turn_to_chapter(tab, 3)
  expect tab.texts(css(".red .road-name")) == ["Eden Walk", "Palace Parade"]
  expect tab.texts(css(".wanted .road-name")) == ["Gallant Quay"]
  expect tab.texts(css(".marked .town-name")) == ["Old Timeless"]

  turn_to_chapter(tab, 4)
  expect tab.texts(css(".tile.red .typed")) == ["garden", "hotel"]
  expect tab.texts(css(".tile.wanted text")) == ["navy", "Gallant Quay"]
  expect tab.texts(css(".line.lit text")) == ["ancient", "Old Timeless"]
  expect tab.texts(css(".tile:has(.strike) .typed")) == ["garden", "hotel", "navy"]
  expect tab.attribute(css(".line.lit path"), "d") == "M 550.0 69.0 L 550.0 651.0"
}

test "the interpreter says why the threat was plain on the map, and then tells her secret" {
  tab = open_reveal(usual_loss)
  turn_to_chapter(tab, 3)
  expect interpreters_words(tab).starts_with(
    "On the map, “ancient” isn't small print on three scattered cards. It's one place."
  )
  turn_to_chapter(tab, 4)
  expect interpreters_words(tab)
    .ends_with("You have been playing noughts and crosses, and that was two in a row.")
}

test "a draw without a threat has four chapters, and lights nothing" {
  tab = open_reveal(draw_without_a_threat)
  expected = [
    ("Not one threat", ".card-piece"),
    ("Across the table", ".road-piece"),
    ("What the interpreter saw", ".tile"),
    ("How it ended", ".tile"),
  ]

  expect tab.count(css("[role=tab]")) == 4
  var said = List<Text>()
  for i, (title, piece) in expected {
    turn_to_chapter(tab, i + 1)
    expect headline(tab) == title and tab.count(css(piece)) == 9
    expect tab.count(css(".wanted, .dim, .faded, .tag, .thread, .marked, .lit, .strike")) == 0
    expect tab.is_visible("Go over the game") == (i == 3)
    said.push(interpreters_words(tab))
  }

  expect said[0] == "Nobody ever came within a move of winning. It was a model of diplomacy."
  expect said[2].ends_with("You have been playing noughts and crosses.")
}

test "both halves of a double threat are drawn on the cards, the map and the grid" {
  tab = open_reveal(usual_win)

  turn_to_chapter(tab, 2)
  expect tab.texts(css(".marked .town-name")) == ["Little Hurry", "Restful Green"]
  expect tab.texts(css(".wanted .road-name")) == ["Marvel Mile", "Halcyon Drive"]

  turn_to_chapter(tab, 3)
  expect tab.texts(css(".tag")) == ["late", "late", "late", "dull", "dull", "dull"]
  expect tab.texts(css(".wanted .subject")) == ["railway is", "weather is"]
  for (child, line) in [(2, 0), (4, 7)] {
    thread = tab.attribute(css(".thread:nth-child({child})"), "d")
    expect thread == svg_path(poses.pins(Deal(7), line, Blend(:cards)))
  }

  turn_to_chapter(tab, 4)
  expect tab.texts(css(".line.lit text")) == ["late", "Little Hurry", "dull", "Restful Green"]
  expect tab.texts(css(".tile.wanted .typed")) == ["railway", "weather"]
}

test "the story and the debrief agree about a block that threw a win away" {
  tab = open_reveal(draw_by_a_needless_block)
  turn_to_chapter(tab, 2)
  expect tab.has_text(css(".bubble"), "You took it, but could have won instead, with the railway.")
  expect tab.texts(css(".wanted .subject")) == ["coffee is"]
  expect tab.texts(css(".tag")) == ["wobbly", "wobbly", "wobbly"]

  turn_to_chapter(tab, 5)
  tab.click("Go over the game")
  expect tab.has_text(css(".bubble"), "You took the coffee, a gaffe that turned a win into a draw.")
}

test "the last chapter shows the whole game on the grid" {
  tab = open_reveal(usual_loss)
  turn_to_chapter(tab, 5)
  expect tab.attribute(css(".tile", showing: "garden"), "transform") == "translate(550.0 170.0)"
  expect tab.attribute(css(".tile", showing: "coffee"), "transform") == "translate(360.0 550.0)"
  expect tab.texts(css(".tile:has(circle.mark) .typed")) == ["parrot", "railway", "coffee"]
  expect tab.texts(css(".tile:has(path.mark) .typed")) == ["garden", "hotel", "navy"]
  expect tab.texts(css(".line .typed"))
    == ["late", "smelly", "wobbly", "lumpy", "loud", "ancient", "damp", "dull"]
}

test "pausing, or choosing a chapter, stops the story there" {
  tab = open_reveal(usual_loss)
  tab.click("Pause")
  wait(30s)
  expect headline(tab) == "Back to move 5"
  tab.click("Play")
  turn_to_chapter(tab, 3)
  wait(30s)
  expect headline(tab) == "What the Consul saw"
}

test "choosing the chapter that's playing stops the story there too" {
  tab = open_reveal(usual_loss)
  turn_to_chapter(tab, 1)
  wait(30s)
  expect headline(tab) == "Back to move 5"
}

test "whichever chapter is chosen, however and whenever, it stays until Play is pressed" {
  (chosen, delay, is_by_key) = (each(1..=5), each(0s, 7s), each(false, true))
  tab = open_reveal(usual_loss)
  wait(delay)
  target = chapter_tab(chosen)
  if is_by_key { tab.press_in(target, "enter") } else { tab.click(target) }
  wait(12s)
  expect tab.attribute(target, "aria-selected") == "true" and not tab.is_visible("Pause")

  tab.click(if chosen == 5 { "Watch again" } else { "Play" })
  wait(12s)
  expect tab.attribute(target, "aria-selected") == "false"
}

test "an arrow key that lands on the chapter that's playing stops the story there" {
  tab = open_reveal(usual_loss)
  tab.focus(chapter_tab(1))
  wait(7s)
  tab.press("right")
  wait(30s)
  expect headline(tab) == "What you faced"
}

test "leaving in the middle of a change goes back to the finished game" {
  tab = open_reveal(usual_loss)
  wait(14s)  // The third chapter starts after 13.2 seconds.
  expect tab.count(css(".ribbon")) == 9
  expect tab.count(css(".tint-2.red, .tint-5.red")) == 2 and tab.count(css(".red .ribbon")) == 2
  tab.click("Back to the table")
  wait(30s)
  expect headline(tab) == "The Consul won!"
  expect tab.texts(css(".red .subject")) == ["garden is", "hotel is", "navy is"]
}

test "the story starts from its beginning each time that it's asked for" {
  tab = open_reveal(usual_loss)
  turn_to_chapter(tab, 5)
  tab.click("Back to the table")
  tab.click("Reveal what happened")
  expect headline(tab) == "Back to move 5"
}
