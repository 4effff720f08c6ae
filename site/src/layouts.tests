// What has to fit on the screen, and on which screens.
import test_tabs { BrowserTab, css }

import ./helpers {
  card, chapter_tab, headline, open_debrief, open_reveal, play_card, play_cards, swap_to,
  turn_to_chapter,
}
import ./phrasebook { Subject }
import ./sample_games { usual_loss }
import ./screens {
  Screen, expect_inside, expect_newest_entry_to_show, expect_on_screen, named_screens, newest_entry,
  open_on, promised_screens, screen,
}

with test_tabs

// Where the board's tabs and the minutes are.
type Arrangement = stacked | sideways | side_by_side

fn arrangement_of(tab: BrowserTab) -> Arrangement? {
  board = tab.bounding_box(css(".stage"))
  (tabs, minutes) = (tab.bounding_box(css("[role=tablist]")), tab.bounding_box(css(".minutes")))
  (right, are_tabs_above) = (board.x + board.width, tabs.y + tabs.height <= board.y)
  if minutes.y >= board.y + board.height and are_tabs_above { return :stacked }
  if minutes.x < right { return none }
  if tabs.x >= right { :sideways } else if are_tabs_above { :side_by_side } else { none }
}

test "each layout has its arrangement, and its width of board" {
  cases: List<(Screen, Arrangement, F64)> = [
    (screen(360, 640), :stacked, 344.0),
    (screen(540, 720), :stacked, 424.0),
    (screen(768, 1024), :stacked, 544.0),
    (screen(720, 540), :sideways, 360.0),
    (screen(844, 390), :sideways, 377.0),
    (screen(820, 1180), :side_by_side, 476.0),
    (screen(1024, 768), :side_by_side, 594.0),
    (screen(1280, 800), :side_by_side, 696.0),
  ]

  tab = open_on(screen(360, 640))
  play_card(tab, :parrot)
  for (size, arrangement, width) in cases {
    tab.resize(size.width, size.height)
    expect arrangement_of(tab) == arrangement
    expect tab.bounding_box(css(".stage")).width.round() == width
  }
}

// All but the minutes is on the screen, nothing covers the board, and it's big enough to read.
fn expect_to_fit(tab: BrowserTab, size: Screen) {
  board = tab.bounding_box(css(".stage"))
  expect board.width >= 340.0 and board.height >= 340.0 and board.height.is_near(board.width, 0.5)

  parts = tab.bounding_boxes(
    css(
      "h1, .docket, .attempt, .masthead button, .briefing :is(h2, p, button, select), .bubble, [role=tab]"
    )
  )
  expect parts.size >= 7 and not parts.any(part => part.overlaps(board))
  for box in parts + [board] { expect_on_screen(box, size) }
}

// Plays a game and watches its reveal, which have to fit at every step, and opens the debrief.
fn expect_game_and_reveal_to_fit(tab: BrowserTab, size: Screen, game: [Subject]) {
  for subject in game {
    expect_to_fit(tab, size)
    play_card(tab, subject)
  }

  expect_to_fit(tab, size)
  expect not tab.overflows_horizontally(css("html"))
  tab.click("Reveal what happened")
  for chapter in 1..=5 {
    turn_to_chapter(tab, chapter)
    expect_to_fit(tab, size)
    expect not tab.overflows_horizontally(css("html"))
  }

  tab.click("Go over the game")
}

test "on a phone, held either way, the board and its words and controls are all in view" {
  set_time_limit(120s)

  size = each(screen(360, 640), screen(844, 390))

  // Those in summit 2 have a long chapter, and a verdict that offers six roads.
  games: List<(Int, List<Subject>)> = [
    (7, usual_loss),
    (2, [:navy, :railway, :cake]),
    (2, [:navy, :museum, :railway]),
  ]
  (number, game) = games[each(0..games.size)]
  tab = open_on(size, number: number)
  expect_game_and_reveal_to_fit(tab, size, game)
  tab.click("Compliments")
  for move in 1..=6 {
    // This scrolls down to the minutes, so the page has to bring the verdict back.
    tab.click("Move {move}")
    expect_to_fit(tab, size)
  }

  tab.click("Back")
  tab.click("Try again from here")
  expect_to_fit(tab, size)
  expect not tab.overflows_horizontally(css("html"))
}

test "on folding phones and tablets too, a loss fits from its first move to the refusal" {
  set_time_limit(120s)

  // The last is a window as narrow as a phone, with a mouse.
  devices = named_screens.map(it => (it, true)) + [(screen(360, 640), false)]
  (size, has_touch) = devices[each(0..devices.size)]
  tab = open_on(size, has_touch: has_touch)
  expect_game_and_reveal_to_fit(tab, size, usual_loss)
  expect_to_fit(tab, size)
  tab.type("Rival", "Ambassador")
  expect headline(tab) == "Move 3, by you" and tab.is_visible(css(".refusal"))
  expect_to_fit(tab, size)
}

fn expect_to_fit_everywhere(tab: BrowserTab) {
  for size in promised_screens() {
    tab.resize(size.width, size.height)
    expect_to_fit(tab, size)
  }
}

test "on every screen, play fits, and so do a result and a long chapter" {
  set_time_limit(120s)

  stop = each("play", "result", "chapter")
  tab = open_on(screen(360, 640), number: 2)
  play_cards(tab, [:navy, :railway])
  if stop != "play" { play_card(tab, :cake) }
  swap_to(tab, "Compliments")
  if stop == "chapter" {
    tab.click("Reveal what happened")
    turn_to_chapter(tab, 3)
  }

  expect_to_fit_everywhere(tab)
}

test "on every screen, the debrief fits with a long verdict and the ambassador's refusal" {
  set_time_limit(120s)

  tab = open_on(screen(360, 640), number: 1)
  play_cards(tab, [:navy, :anthem, :coffee, :museum, :castle])
  tab.click("Go over the game")
  tab.click("Move 1")
  tab.type("Rival", "Attaché")
  tab.click("Try again from here")

  // Only the attaché leaves a win to pass up so early, which makes the longest kind of verdict.
  play_cards(tab, [:navy, :soup, :anthem, :coffee])
  tab.click("Go over the game")
  tab.click("Compliments")
  tab.click("Move 5")
  tab.type("Rival", "Ambassador")
  expect tab.has_text(css(".bubble"), "would have won at once") and tab.is_visible(css(".refusal"))
  expect_to_fit_everywhere(tab)
}

test "in a narrow column beside the board, the choice of rival isn't cut short" {
  tab = open_debrief(usual_loss)
  tab.resize(360, 640)
  on_phone = tab.bounding_box("Rival").width
  for size in [screen(700, 540), screen(720, 540), screen(801, 700)] {
    tab.resize(size.width, size.height)
    expect tab.bounding_box("Rival").width >= on_phone
  }
}

test "the chapters' tabs have short titles where there's room, and always their full names" {
  set_time_limit(120s)

  tab = open_reveal(usual_loss)
  for size in [screen(1280, 800), screen(820, 700), screen(500, 900)] {
    tab.resize(size.width, size.height)
    expect tab.texts(css(".short-title"))
      == ["Spot it", "The threat", "Other side", "The secret", "The end"]
    expect not tab.overflows_horizontally(css("[role=tablist]"))
  }

  tab.resize(360, 640)
  expect not tab.is_visible(css(".short-title"))
  expect tab.name_of(chapter_tab(2)).ends_with(". What you faced")
}

test "an upright tablet shows the newest move whole, as said and as heard" {
  size = each(screen(820, 1180), screen(834, 1194))
  tab = open_on(size)
  play_cards(tab, [:parrot, :castle])
  expect tab.texts(css("{newest_entry} q")) == [
    "How shapely, restful and nimble is Halcyon Drive!",
    "Your weather is lumpy, dull and wobbly.",
  ]
  expect_newest_entry_to_show(tab, size)
}

test "beside the board, the minutes show the newest move whole, and use the free height" {
  set_time_limit(120s)

  // This summit's weather has one of the longest entries. Whoever takes it here moves last.
  is_over = each(false, true)
  tab = open_on(screen(1280, 800), number: 672)
  play_cards(tab, [:crown, :anthem, :coffee])
  if is_over { play_card(tab, :railway) } else { tab.click(card(:weather)) }

  for size in promised_screens() {
    tab.resize(size.width, size.height)
    [board, minutes, oldest] = tab.bounding_boxes(css(".stage, .minutes, .minutes li:last-child"))
      else panic("a part is missing")
    if minutes.x < board.x + board.width { continue }

    expect_newest_entry_to_show(tab, size)

    // They don't scroll until they've reached the page's bottom margin.
    expect minutes.y + minutes.height >= min(oldest.y + oldest.height, F64(size.height) - 24.0)
  }

  expect tab.has_text(css(newest_entry), "Your weather is late, costly, ancient and smelly.")
}

fn expect_dialog_to_fit(tab: BrowserTab, size: Screen) {
  frame = tab.bounding_box(css("dialog"))
  expect_on_screen(frame, size)

  // These are the title, two legends, four rivals and their reputations, two openers and two
  // buttons.
  parts = tab.bounding_boxes(css("dialog :is(h2, legend, label, small, button)"))
  expect parts.size == 15
  for box in parts { expect_inside(box, frame) }

  // If it had to scroll at all, the margin at one end would be cut short.
  form = tab.bounding_box(css("dialog form"))
  expect frame.height - form.height >= frame.width - form.width - 1.0
}

test "on phones and tablets, held either way, the whole dialog is in view" {
  size = named_screens[each(0..named_screens.size)]
  tab = open_on(size)
  play_cards(tab, usual_loss)
  tab.click("Go over the game")
  tab.click("New summit")
  expect_dialog_to_fit(tab, size)
}

test "on every screen, the whole dialog is in view" {
  set_time_limit(120s)

  tab = open_on(screen(360, 640))
  tab.click("New summit")
  for size in promised_screens() {
    tab.resize(size.width, size.height)
    expect_dialog_to_fit(tab, size)
  }
}
