import test_tabs { css, open_tab, wait }

import ./helpers { headline, open_summit, play_card }

with test_tabs

test "each card prints its subject and its grievances" {
  tab = open_summit()
  expect tab.texts(css(".subject"))[..3] == ["parrot is", "railway is", "weather is"]
  expect tab.count(css(".subject")) == 9
  expect tab.texts(css(".grievance"))[..8]
    == ["lumpy", "damp", "late", "loud", "late", "lumpy", "dull", "wobbly"]
}

test "a claim is stamped, and the rival answers it" {
  tab = open_summit()
  expect headline(tab) == "Your move."
  tab.click("Your parrot is lumpy, damp and late")
  expect tab.texts(css(".blue .subject")) == ["parrot is"]
  expect headline(tab) == "The Consul is thinking…"
  wait(2s)
  expect tab.texts(css(".blue .seal")) == ["yours"] and tab.texts(css(".red .seal")) == ["theirs"]
  expect headline(tab) == "Your move."
}

test "nothing can be claimed out of turn, or twice" {
  tab = open_summit()
  tab.double_click(css(".card-piece", showing: "parrot"))
  tab.press_in(css(".card-piece", showing: "navy"), "enter")
  wait(2s)
  tab.press_in(css(".card-piece.red"), "enter")
  wait(2s)
  expect tab.texts(css(".blue .subject")) == ["parrot is"] and tab.count(css(".red .subject")) == 1
}

test "a card can be claimed from the keyboard" {
  tab = open_summit()
  tab.press_in(css(".card-piece", showing: "navy"), each("enter", "space"))
  expect tab.texts(css(".blue .subject")) == ["navy is"]
}

test "a link with a bad number still opens a summit" {
  tab = open_tab("/?summit={each("0", "10000", "soup", "")}")
  expect tab.count(css(".card-piece")) == 9
}
