# Reviews

## 2027-01-09, at 2901d48

One small bug was found, in the layout. No wrong move, winner, verdict or credit was found.

### Bug: the board runs off some phones that are larger than 360 by 640

- **Input.** Open summit 7 on a touch screen of a size below. Play the parrot, the railway and the
  coffee, and lose. Go to the reveal's third chapter, then from its last to the debrief, and choose
  the Ambassador.
- **Right answer.** The whole board is on the screen with its words and controls. README.md promises
  that "on a phone, down to 360 by 640 or 844 by 390".
- **What it did.** At least this many pixels of the board were below the screen:

  | Screen | In play | Reveal and debrief | With the Ambassador's refusal |
  |-|-|-|-|
  | 540 by 720, a folding phone | 73 | 192 | 227 |
  | 673 by 841, a folding phone opened | 71 | 169 | 205 |
  | 414 by 640 | 0 | 14 | 30 |
  | 412 by 660 | 0 | 0 | 8 |

  At 540 by 720, the reveal talks about Old Timeless while that town is at the screen's edge, and
  the rest of Gallant Quay is out of sight. Scrolling brings it back. Fourteen other phone sizes fit,
  among them the two that README.md names.

### For the owner to decide

1. **A winner can seldom have the sterner test that the ticket asks for.** This is the question at
   the top of README.md. In summit 7, beat the Consul with the parrot, the speech, the garden and the
   railway. The Ambassador declines at moves 3, 5 and 7, which leaves only starting over. And after
   the ticket's case 4, the debrief opens with Try again disabled, though the player hasn't touched
   the choice.
2. **The reveal can praise the move that threw the game away.** In summit 7 against the Consul, play
   the parrot, the speech, the garden, the coffee and the castle, and draw. The reveal says of the
   coffee, "You took it just in time." The debrief calls it "a gaffe that turned a win into a draw",
   since the railway would have won at once. Both are true, and the claim allows it, since it asks
   only whether the threat's maker had a win. Should the reveal own up to the blocker's win too?
3. **A wider font can push the board off a 360 by 640 screen,** as README.md warns. With the page's
   font changed to DejaVu Serif, 17 pixels were lost in the debrief, and 46 with the refusal. DejaVu
   Serif Condensed fitted. The fonts that real phones would pick weren't there to try.

### What was tried

- 72 random games through the page in the simulated browser, against each rank and a friend, with
  either opener, swaps at any move, and two more attempts at each summit against random ranks. The
  minutes, the credit, every gaffe and every lit piece were checked against a separate minimax and
  record, and the replies and the reveal against the rules run outside the page.
- In Chromium: double clicks on the buttons that change the screen, double taps on Try again, a held
  Enter, a friends' game by keyboard, the dialog left open while a game ends or the reveal plays, a
  hidden tab, dark mode, 14 odd links, and the browser's Back and Forward.
- The longest chapter and the longest verdict in 9,000 random games, at the two named phone sizes.

## 2027-01-09, a second review, at ef89c2e

This one drove the released site in Chromium, and looked where the first didn't. It found one small
bug, in the minutes. The code hasn't changed since the first review, so that one's findings stand.

### Bug: after trying again, the minutes can show none of the new attempt

- **Input.** Open summit 7 on a touch screen of 844 by 390. Draw with the parrot, the castle, the
  garden, the navy and the coffee, and go over the game. Scroll the minutes until Move 5 shows,
  choose it, and try again. Play the garden, the navy and the coffee.
- **Right answer.** Each new move and its translation come into sight, as they do when move 5 is
  reached by Next. The minutes are the only place that shows the interpreter converting a move, and
  the player scrolled them only to choose one, as README.md invites them to.
- **What it did.** The minutes showed moves 1 to 3 for the whole attempt, and moves 5 to 9 all
  arrived out of sight. Entries have no numbers during play, so little says that they're old. At 820
  by 1180 they stayed on move 1. Scrolling brings the new ones back, and nothing is lost. It didn't
  happen at 360 by 640, or at three laptop and desktop sizes.

### For the owner to decide

1. **When the Consul opens, it can't be beaten in a third of the summits.** The dialog says that it
   falls for traps, and README.md that it "can be beaten". But a summit fixes its replies, and in
   3,314 of the 9,999 no play wins, however often the player tries again. On the page, all 171
   possible games of summit 4196 gave 144 losses and 27 draws. Summits 5807 and 7430 had no win
   either. The test of this has the player open, and allows any luck. The Consul can always be beaten
   when the player opens, and the Attaché whoever does. Should every summit have a win, or the words
   say that some don't?
2. **On an upright tablet, the minutes can't show one whole move.** At 820 by 1180 and 834 by 1194,
   they're 91 pixels tall during play, which cuts off what "You heard", while the lower half of the
   screen is empty. In a window of 1024 by 700 with the browser's font at 24 pixels, they're 40 tall.
   Nothing promises a fit at those sizes.

### What was tried

- Whether any play beats the Attaché or the Consul, in all 9,999 summits with either opener. For
  eight summits that the Consul opened, every possible game was also played on the page by trying
  again, which made 1,476 attempts.
- The drawing in 300 summits. Each drawn road met just the towns that translate its drawn card. No
  road's name was cut short, covered or upside down, and no town's was cut off or nearer another town.
- 1,154 taps along the roads and on the towns of all five plans, on a phone, with each of three
  finger widths. Each landed on the road under it, and none on a town claimed a road.
- A processor slowed six times, where the longest pause was 0.2 seconds, as the Ambassador opened. And
  300 new summits in one tab, which left the page no larger and its heap under 5 MB.
- A game against the computer by Tab and Space, the whole reveal at its own pace, and the debrief and
  another attempt by keyboard. Also the names given to a screen reader, high contrast, a large font,
  and 23 window sizes, most of them tablets, desktops and phones held sideways.
