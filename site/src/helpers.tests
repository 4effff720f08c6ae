// Steps for the tests of the page. Unless they say otherwise, they're in summit 7, whose grid and
// games are in sample_games.tests.
import test_tabs { BrowserTab, css, open_tab, wait }

import ./deal { Deal }
import ./grid { Square }
import ./phrasebook { Subject }
import ./summit { Board }

// A test has to draw every frame of an animation, so it's much quicker with few of them. This many
// still finish a change of form within each wait below.
pub const frames_per_second = 5

pub fn open_summit(number: Int = 7) -> BrowserTab {
  tab = open_tab("/?summit={number}")
  tab.set_frame_rate(frames_per_second)
  tab
}

pub fn open_after(game: [Subject]) -> BrowserTab {
  tab = open_summit()
  play_cards(tab, game)
  tab
}

pub fn open_reveal(game: [Subject]) -> BrowserTab {
  tab = open_after(game)
  tab.click("Reveal what happened")
  tab
}

pub fn open_debrief(game: [Subject]) -> BrowserTab {
  tab = open_after(game)
  tab.click("Go over the game")
  tab
}

pub fn open_with_a_friend() -> BrowserTab {
  tab = open_summit()
  call_summit(tab, ["A friend"])
  tab
}

// Makes these choices in the New summit dialog, and begins.
pub fn call_summit(tab: BrowserTab, choices: [Str] = []) {
  tab.click("New summit")
  for choice in choices { tab.click(choice) }
  tab.click("Begin")
}

pub fn headline(tab: BrowserTab) -> Text { tab.texts(css(".briefing h2")).join("") }

pub fn interpreters_words(tab: BrowserTab) -> Text { tab.texts(css(".bubble")).join("") }

pub fn attempt_label(tab: BrowserTab) -> Text { tab.texts(css(".attempt")).join("") }

// The number of the summit that's on the page.
pub fn number_of(tab: BrowserTab) -> Int {
  tab.address().replace("/?summit=", "").to_int() else panic("there's no number")
}

// What a square's card and road are about, in whichever summit is on the page.
pub fn subject_at(tab: BrowserTab, square: Square) -> Subject {
  Deal(number_of(tab)).boards.cards[square].subject
}

// The cards that can be claimed now, in the order that they lie.
pub fn free_cards(tab: BrowserTab) -> List<Subject> {
  tab.texts(css(".open .subject")).map(heading => {
    Subject.from_name(heading.replace(" is", "")) else panic("there's no such card")
  })
}

pub fn card(subject: Subject) -> Text { css(".card-piece", showing: subject.name) }

pub fn road(name: Str) -> Text { css(".road-piece", showing: name) }

// It's long enough for the computer to reply, or for the screen to turn to a friend's board.
const turn_time = 3s

pub fn play_card(tab: BrowserTab, subject: Subject) {
  tab.click(card(subject))
  wait(turn_time)
}

pub fn play_cards(tab: BrowserTab, subjects: [Subject]) {
  for subject in subjects { play_card(tab, subject) }
}

// A curved road's middle needn't be on the road, so this claims it from the keyboard.
pub fn play_road(tab: BrowserTab, name: Str) {
  tab.press_in(road(name), "enter")
  wait(turn_time)
}

// This is for a summit that the page chose, whose pieces a test can't name.
pub fn play_square(tab: BrowserTab, square: Square, board: Board) {
  subject = subject_at(tab, square)
  if board == :cards { play_card(tab, subject) } else { play_road(tab, subject.road_name) }
}

// Two friends take these squares. Blue opens on the cards, and red has the map.
pub fn play_in_turn(tab: BrowserTab, moves: [Square]) {
  for move, square in moves {
    play_square(tab, square, if move % 2 == 0 { :cards } else { :map })
  }
}

pub fn swap_to(tab: BrowserTab, board: Str) {
  tab.click(board)
  wait(2s)
}

pub fn chapter_tab(number: Int) -> Text { css("[role=tab]:nth-child({number})") }

pub fn turn_to_chapter(tab: BrowserTab, number: Int) {
  tab.click(chapter_tab(number))
  wait(3s)
}

pub fn retry_move(tab: BrowserTab, number: Int) {
  tab.press_in("Move {number}", "enter")
  tab.click("Try again from here")
  wait(2s)
}
