import test_tabs { css }

import ./helpers { open_summit, play_card, play_road, swap_to }

with test_tabs

test "every move is minuted as it was said and heard, with the newest first" {
  tab = open_summit()
  expect tab.has_text(css(".minutes"), "Nothing has been said yet.")
  play_card(tab, "parrot")
  swap_to(tab, "Compliments")
  play_road(tab, "Marvel Mile")
  expect not tab.has_text(css(".minutes"), "Nothing has been said yet.")
  expect tab.texts(css(".minutes li p")) == [
    "Consul said Your garden is late, dull and ancient.",
    "You heard How unhurried, restful and timeless is Eden Walk!",
    "You said How lively and unhurried is Marvel Mile!",
    "Consul heard Your railway is loud and late.",
    "Consul said How fragrant and timeless is Palace Parade!",
    "You heard Your hotel is smelly and ancient.",
    "You said Your parrot is lumpy, damp and late.",
    "Consul heard How shapely, dewy and unhurried is Phoenix Road!",
  ]
}
