import test_tabs { BrowserTab, css, open_tab, wait }

import ./deal { Deal }
import ./helpers { card, subject_at, swap_to }

with test_tabs

// These tests look in the middle of a change, so they can't drop frames as `open_summit` does.
fn open_with_every_frame() -> BrowserTab { open_tab("/?summit=7") }

test "the cards turn into ribbons, and the ribbons into roads" {
  tab = open_with_every_frame()
  tab.click(card(:parrot))
  tab.click("Compliments")
  wait(600ms)
  expect tab.count(css(".ribbon")) == 9 and tab.count(css(".blue .ribbon")) == 1
  expect tab.count(css(".card-piece, .road-piece")) == 0
  wait(1s)
  expect tab.count(css(".road-piece")) == 9 and tab.count(css(".ribbon, .card-piece")) == 0
}

test "each ribbon sets off from where its own card lies" {
  tab = open_with_every_frame()
  deal = Deal(7)
  tab.click("Compliments")
  wait(100ms)  // The lettering is fading, and nothing has moved yet.
  for square, place in deal.places {
    expect tab.attribute(card(subject_at(tab, square)), "transform")
      == "translate({place.at.svg()}) rotate({place.tilt})"
    expect (try tab.attribute(css(".tint-{square} .ribbon"), "d")).contains(
      " L {place.at.svg()} L "
    )
  }
}

test "a swap can be called off halfway" {
  tab = open_with_every_frame()
  tab.click("Compliments")
  wait(500ms)
  swap_to(tab, "Complaints")
  expect tab.count(css(".card-piece.open")) == 9 and tab.count(css(".ribbon")) == 0
}

test "a card that's fading can't be claimed" {
  tab = open_with_every_frame()
  tab.click("Compliments")
  tab.press_in(card(:parrot), "enter")
  wait(2s)
  expect tab.count(css(".road-piece.open")) == 9
}

test "with reduced motion, the boards swap at once" {
  tab = open_with_every_frame()
  tab.set_reduced_motion(true)
  tab.click("Compliments")
  expect tab.count(css(".road-piece.open")) == 9
}

test "a card that's fading can't be claimed by a click or the space bar either" {
  tab = open_with_every_frame()
  tab.click("Compliments")
  parrot = card(:parrot)
  if each(true, false) { tab.fire_event(parrot, "click") } else { tab.press_in(parrot, "space") }
  wait(2s)
  expect tab.count(css(".road-piece.open")) == 9
}
