// The minutes come back to their newest entry, however they were scrolled.
import random { Rng }
import test_tabs { BrowserTab, css, wait }

import ./helpers { call_summit, card, free_cards, headline, play_cards, swap_to }
import ./sample_games { usual_draw }
import ./screens {
  Screen, expect_newest_entry_to_show, expect_on_screen, newest_entry, open_on, screen,
}

with test_tabs

// Where the minutes are below the board, this scrolls the page.
fn scroll_to_oldest(tab: BrowserTab) { tab.scroll_by(css(".minutes ol"), 0.0, 5000.0) }

fn expect_to_show(tab: BrowserTab, size: Screen, words: Str) {
  expect tab.has_text(css(newest_entry), words)
  expect_newest_entry_to_show(tab, size)
  expect_on_screen(tab.bounding_box(css(".stage")), size)
}

test "trying again brings the minutes back to their newest entry, and they follow the attempt" {
  size = each(screen(844, 390), screen(1024, 768), screen(820, 1180))
  tab = open_on(size)
  play_cards(tab, usual_draw)
  tab.click("Go over the game")
  scroll_to_oldest(tab)
  tab.click("Move 5")
  tab.click("Try again from here")
  expect_to_show(tab, size, "Your weather is lumpy, dull and wobbly.")
  tab.click(card(:garden))
  expect_to_show(tab, size, "Your garden is late, dull and ancient.")
  wait(2s)
  expect_to_show(tab, size, "Your railway is loud and late.")
}

test "a move by either envoy brings back minutes that were scrolled during play" {
  size = screen(844, 390)
  tab = open_on(size)
  play_cards(tab, [:parrot, :castle, :garden])
  scroll_to_oldest(tab)
  expect tab.bounding_box(css(newest_entry)).y < 0.0
  tab.click(card(:navy))
  expect_to_show(tab, size, "Your navy is damp, ancient and wobbly.")
  scroll_to_oldest(tab)
  wait(2s)
  expect_to_show(tab, size, "Your speech is loud, dull, smelly and damp.")
}

test "on an upright phone, new moves never scroll the page" {
  size = screen(360, 640)
  tab = open_on(size)
  title = tab.bounding_box(css("h1"))
  for subject in usual_draw[..4] {
    tab.click(card(subject))
    expect_on_screen(tab.bounding_box(css(".stage")), size)
    wait(2s)
    expect_on_screen(tab.bounding_box(css(".stage")), size)
    expect tab.bounding_box(css("h1")) == title
  }
}

test "below the board, a reply brings back a page that was scrolled past the newest entry" {
  size = screen(360, 640)
  tab = open_on(size)
  play_cards(tab, [:parrot, :castle, :garden])
  tab.click(card(:navy))
  scroll_to_oldest(tab)
  expect tab.bounding_box(css(newest_entry)).y < 0.0
  wait(2s)
  expect_to_show(tab, size, "Your speech is loud, dull, smelly and damp.")
}

// Scrolls at random, and takes a step after which the newest entry has to begin in sight. The page
// may only have moved toward the board.
fn expect_to_return(tab: BrowserTab, edit rng: Rng, size: Screen, step: fn()) {
  if tab.count(css(newest_entry)) > 0 {
    tab.scroll_by(css(".minutes ol"), 0.0, F64(rng.between(50, 1200)))
  }

  before = tab.bounding_box(css("h1"))
  step()
  expect tab.bounding_box(css("h1")).y >= before.y or tab.bounding_box(css(".stage")).y >= 0.0
  if tab.count(css(newest_entry)) > 0 {
    top = max(tab.bounding_box(css(".minutes")).y, 0.0)
    expect top <= tab.bounding_box(css(newest_entry)).y < F64(size.height)
  }
}

test "however the minutes are scrolled, each move and each attempt brings the newest into sight" {
  set_time_limit(120s)

  size = each(screen(360, 640), screen(720, 540), screen(844, 390), screen(1024, 768))
  (rival, opener) =
    each(("The Ambassador", "You"), ("The Consul", "Your rival"), ("A friend", "You"))
  var rng = random.new(size.width)
  tab = open_on(size)
  call_summit(tab, [rival, opener])

  for _ in 0..2 {
    while not tab.is_visible("Go over the game") {
      if headline(tab).ends_with("thinking…") {
        expect_to_return(tab, edit rng, size, () => wait(2s))
        continue
      }

      swap_to(tab, "Complaints")
      free = free_cards(tab)
      chosen = free[rng.below(free.size)]
      expect_to_return(tab, edit rng, size, () => tab.click(card(chosen)))
      if rival == "A friend" { wait(2s) }
    }

    tab.click("Go over the game")
    tab.click("Move {if opener == "You" { 5 } else { 4 }}")
    expect_to_return(tab, edit rng, size, () => tab.click("Try again from here"))
  }
}
