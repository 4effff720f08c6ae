// Trying again against another rival: choosing one, and how it then plays and is named.
import test_tabs { BrowserTab, css }

import ./helpers {
  attempt_label, card, headline, open_debrief, play_card, play_road, retry_move, swap_to,
  turn_to_chapter,
}
import ./phrasebook { Subject }
import ./sample_games { usual_draw, usual_loss }

with test_tabs

test "the three ranks are offered at a person's moves, and a choice lasts through steps and swaps" {
  tab = open_debrief(usual_loss)
  expect tab.texts(css("option")) == ["Attaché", "Consul", "Ambassador"]
  tab.type("Rival", "Attaché")
  tab.click("Back")
  expect headline(tab) == "Move 2, by the Consul" and not tab.is_visible("Rival")
  swap_to(tab, "Compliments")
  tab.click("Back")
  expect tab.is_visible("Rival") and tab.value("Rival") == "attache"
}

test "choosing a rival does nothing until the player tries again" {
  tab = open_debrief(usual_loss)
  minutes = tab.texts(css(".minutes li p"))
  tab.type("Rival", "Attaché")
  expect tab.texts(css(".minutes li p")) == minutes
  tab.click("New summit")
  expect tab.is_checked("The Consul")
  tab.click("Cancel")

  tab.click("Back to the table")
  expect headline(tab) == "The Consul won!" and tab.count(css(".attempt")) == 0
  tab.click("Go over the game")
  expect tab.value("Rival") == "consul"
}

test "a rival can be chosen by keyboard" {
  tab = open_debrief(usual_loss)
  for key in ["tab", "tab", "up"] { tab.press(key) }
  expect tab.is_focused("Rival") and tab.value("Rival") == "attache"
  for key in ["shift+tab", "enter"] { tab.press(key) }
  tab.press_in(card(:railway), "enter")
  expect headline(tab) == "The Attaché is thinking…"
}

test "the ambassador declines just where the player has a sure win, and the page says so" {
  refusal = "You have a sure win here, so the Ambassador declines."
  tab = open_debrief(usual_loss)
  tab.type("Rival", "Ambassador")
  for number in 1..=6 {
    tab.press_in("Move {number}", "enter")
    expect tab.is_visible(refusal) == (number == 3)
    if number % 2 == 1 {
      expect tab.is_disabled("Try again from here") == (number == 3)
    }
  }

  tab.press_in("Move 3", "enter")
  tab.type("Rival", "Consul")
  expect tab.is_enabled("Try again from here") and not tab.is_visible(refusal)
}

fn retry_against(tab: BrowserTab, number: Int, title: Str) {
  tab.press_in("Move {number}", "enter")
  tab.type("Rival", title)
  retry_move(tab, number)
}

// The rival's part in each move, from the first.
fn rivals_minuted(tab: BrowserTab) -> List<Text> {
  tab.texts(css(".minutes small")).filter(it => not it.starts_with("You ")).reversed()
}

// Claims a card, and returns the subject of the reply.
fn reply_to(tab: BrowserTab, subject: Subject) -> Text {
  play_card(tab, subject)
  tab.texts(css(".minutes .red .on-cards"))[0].split(' ').list()[1]
}

test "the attaché takes over a lost game, and the consul can take it back" {
  tab = open_debrief(usual_loss)
  expect headline(tab) == "Move 3, by you" and tab.value("Rival") == "consul"
  retry_against(tab, 3, "Attaché")
  expect attempt_label(tab) == "Attempt 2" and reply_to(tab, :railway) == "coffee"
  play_card(tab, :garden)
  expect headline(tab) == "You won!"
  expect rivals_minuted(tab)
    == ["Consul heard", "Consul said", "Attaché heard", "Attaché said", "Attaché heard"]

  tab.click("Go over the game")
  expect headline(tab) == "Move 4, by the Attaché"
  expect tab.is_visible(
    "The Attaché took the coffee, a gaffe that turned a win into a loss."
      + " The garden would have kept the win."
  )
  tab.press_in("Move 2", "enter")
  expect headline(tab) == "Move 2, by the Consul"
  expect tab.has_text(css(".bubble"), "The Consul took the hotel,")
  tab.click("Next")
  expect tab.value("Rival") == "attache"

  retry_against(tab, 3, "Consul")
  expect attempt_label(tab) == "Attempt 3" and reply_to(tab, :railway) == "garden"
  expect rivals_minuted(tab) == ["Consul heard", "Consul said", "Consul heard", "Consul said"]
}

test "the ambassador takes over from the first move, and a new summit starts on it" {
  tab = open_debrief(usual_loss)
  retry_against(tab, 1, "Ambassador")
  expect usual_loss.map(it => reply_to(tab, it)) == ["speech", "garden", "weather"]
  expect headline(tab) == "The Ambassador won!"
  tab.click("New summit")
  expect tab.is_checked("The Ambassador")
}

test "the ambassador finishes the consul's game, but won't go back to where that was lost" {
  tab = open_debrief(usual_loss)
  retry_against(tab, 5, "Ambassador")
  expect [Subject.navy, :castle].map(it => reply_to(tab, it)) == ["speech", "weather"]
  expect headline(tab) == "The Ambassador won!"
  expect rivals_minuted(tab) == [
    "Consul heard", "Consul said", "Consul heard", "Consul said",
    "Ambassador heard", "Ambassador said", "Ambassador heard", "Ambassador said",
  ]

  tab.click("Go over the game")
  expect headline(tab) == "Move 3, by you" and tab.value("Rival") == "ambassador"
  expect tab.is_disabled("Try again from here")
  for (number, title) in [(2, "Consul"), (4, "Consul"), (6, "Ambassador"), (8, "Ambassador")] {
    tab.press_in("Move {number}", "enter")
    expect headline(tab) == "Move {number}, by the {title}"
  }
}

test "left alone, the choice keeps the rival who finished, even from before they sat down" {
  tab = open_debrief(usual_loss)
  retry_against(tab, 5, "Attaché")
  play_card(tab, :coffee)
  expect headline(tab) == "The Attaché won!"
  tab.click("Go over the game")
  retry_move(tab, 3)
  expect reply_to(tab, :railway) == "coffee"
  expect rivals_minuted(tab) == ["Consul heard", "Consul said", "Attaché heard", "Attaché said"]
}

test "a rival who takes over makes the same reply on either board" {
  on_map = open_debrief(usual_draw)
  retry_against(on_map, 5, "Attaché")
  swap_to(on_map, "Compliments")
  play_road(on_map, "Eden Walk")
  expect on_map.texts(css(".minutes .red .on-map"))[0].ends_with(" is Eloquent Row!")
  play_road(on_map, "Marvel Mile")
  expect headline(on_map) == "You won!"

  on_cards = open_debrief(usual_draw)
  retry_against(on_cards, 5, "Attaché")
  expect reply_to(on_cards, :garden) == "speech"
}

test "the reveal doesn't name a rival who only heard the last move" {
  tab = open_debrief(usual_draw)
  retry_against(tab, 9, "Attaché")
  play_card(tab, :coffee)
  expect headline(tab) == "A diplomatic draw." and rivals_minuted(tab)[8] == "Attaché heard"

  tab.click("Reveal what happened")
  var told = ""
  for chapter in 1..=5 {
    turn_to_chapter(tab, chapter)
    told += tab.texts(css(".reveal-panel, [role=tab]")).join(" ")
  }

  expect told.contains("the Consul") and not told.contains("Attaché")
}
