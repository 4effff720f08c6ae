import test_tabs { css, wait }

import ./helpers { open_summit, swap_to }

with test_tabs

test "the cards turn into ribbons, and the ribbons into roads" {
  tab = open_summit()
  tab.click(css(".card-piece", showing: "parrot"))
  tab.click("Compliments")
  wait(600ms)
  expect tab.count(css(".ribbon")) == 9 and tab.count(css(".blue .ribbon")) == 1
  expect tab.count(css(".card-piece, .road-piece")) == 0
  wait(1s)
  expect tab.count(css(".road-piece")) == 9 and tab.count(css(".ribbon, .card-piece")) == 0
}

test "a swap can be called off halfway" {
  tab = open_summit()
  tab.click("Compliments")
  wait(500ms)
  swap_to(tab, "Complaints")
  expect tab.count(css(".card-piece.open")) == 9 and tab.count(css(".ribbon")) == 0
}

test "a card that's fading can't be claimed" {
  tab = open_summit()
  tab.click("Compliments")
  tab.press_in(css(".card-piece", showing: "parrot"), "enter")
  wait(2s)
  expect tab.count(css(".road-piece.open")) == 9
}

test "with reduced motion, the boards swap at once" {
  tab = open_summit()
  tab.set_reduced_motion(true)
  tab.click("Compliments")
  expect tab.count(css(".road-piece.open")) == 9
}

test "a card that's fading can't be claimed by a click or the space bar either" {
  tab = open_summit()
  tab.click("Compliments")
  parrot = css(".card-piece", showing: "parrot")
  if each(true, false) { tab.fire_event(parrot, "click") } else { tab.press_in(parrot, "space") }
  wait(2s)
  expect tab.count(css(".road-piece.open")) == 9
}
