// Steps for the tests of the page. Unless they say otherwise, they play summit 7, which is drawn in
// sample_games.tests.
import random
import test_tabs { BrowserTab, css, open_blank_tab, open_tab, wait }

pub fn open_summit() -> BrowserTab { open_tab("/?summit=7") }

pub fn open_on_phone(number: Int, width: Int, height: Int) -> BrowserTab {
  tab = open_blank_tab()
  tab.add_touch_screen()
  tab.resize(width, height)
  tab.set_reduced_motion(true)
  tab.visit("/?summit={number}")
  tab
}

// Phones, folding phones, a tablet and a laptop.
pub const named_screens: List<(Int, Int)> = [
  (414, 640), (412, 660), (540, 720), (673, 841), (768, 1024), (720, 540), (360, 640), (844, 390),
  (1280, 800),
]

// Screens on which the page has to fit. A layout is tightest where it gives way to another, so
// these have the sizes on either side of those that the styles name, and then some at random.
pub fn promised_screens() -> List<(Int, Int)> {
  widths = [360, 500, 501, 600, 699, 700, 720, 800, 801, 844, 1000, 1001, 3840]
  heights = [390, 500, 501, 540, 600, 601, 640, 680, 681, 700, 701, 780, 781, 1000, 1001, 2160]
  var screens = widths.flat_map(width => heights.map(height => (width, height)))
  var rng = random.new(1)
  for _ in 0..60 {
    screens.push((rng.between(360, 1400), rng.between(390, 1300)))
  }

  smallest = [(360, 640), (720, 540), (844, 390)]
  screens.filter(((width, height)) => smallest.any(least => width >= least.0 and height >= least.1))
}

// Claims a card, and waits for the reply.
pub fn play_card(tab: BrowserTab, subject: Str) {
  tab.click(css(".card-piece", showing: subject))
  wait(2s)
}

pub fn headline(tab: BrowserTab) -> Text { tab.texts(css(".briefing h2")).join("") }

// A curved road's middle needn't be on the road, so this claims it from the keyboard.
pub fn play_road(tab: BrowserTab, name: Str) {
  tab.press_in(css(".road-piece", showing: name), "enter")
  wait(2s)
}

// The number of the summit that's on the page.
pub fn number_of(tab: BrowserTab) -> Int {
  tab.address().replace("/?summit=", "").to_int() else panic("there's no number")
}

pub fn swap_to(tab: BrowserTab, board: Str) {
  tab.click(board)
  wait(2s)
}

pub fn turn_to_chapter(tab: BrowserTab, number: Int) {
  tab.click(css("[role=tab]:nth-child({number})"))
  wait(3s)
}

// Each of these plays a whole game on the cards, against the consul.

// The consul takes the hotel, the garden and then the navy.
pub fn lose(tab: BrowserTab) {
  for subject in ["parrot", "railway", "coffee"] { play_card(tab, subject) }
}

// The consul takes the hotel, the navy and the weather.
pub fn win(tab: BrowserTab) {
  for subject in ["parrot", "speech", "garden", "railway"] { play_card(tab, subject) }
}

// The consul takes the hotel, the weather, the railway and the speech.
pub fn draw(tab: BrowserTab) {
  for subject in ["parrot", "castle", "garden", "navy", "coffee"] { play_card(tab, subject) }
}

// Loses as above, and opens the debrief.
pub fn go_over_a_loss() -> BrowserTab {
  tab = open_summit()
  tab.set_frame_rate(5)
  lose(tab)
  tab.click("Go over the game")
  tab
}
