# Reviews

## 2027-01-09, at 2901d48

One small bug was found, in the layout. No wrong move, winner, verdict or credit was found.

### Bug: the board runs off some phones that are larger than 360 by 640

- **Input.** Open summit 7 on a touch screen of a size below. Play the parrot, the railway and the
  coffee, and lose. Go to the reveal's third chapter, then from its last to the debrief, and choose
  the Ambassador.
- **Right answer.** The whole board is on the screen with its words and controls. README.md promises
  that "on a phone, down to 360 by 640 or 844 by 390".
- **What it did.** At least this many pixels of the board were below the screen:

  | Screen | In play | Reveal and debrief | With the Ambassador's refusal |
  |-|-|-|-|
  | 540 by 720, a folding phone | 73 | 192 | 227 |
  | 673 by 841, a folding phone opened | 71 | 169 | 205 |
  | 414 by 640 | 0 | 14 | 30 |
  | 412 by 660 | 0 | 0 | 8 |

  At 540 by 720, the reveal talks about Old Timeless while that town is at the screen's edge, and
  the rest of Gallant Quay is out of sight. Scrolling brings it back. Fourteen other phone sizes fit,
  among them the two that README.md names.

### For the owner to decide

1. **A winner can seldom have the sterner test that the ticket asks for.** This is the question at
   the top of README.md. In summit 7, beat the Consul with the parrot, the speech, the garden and the
   railway. The Ambassador declines at moves 3, 5 and 7, which leaves only starting over. And after
   the ticket's case 4, the debrief opens with Try again disabled, though the player hasn't touched
   the choice.
2. **The reveal can praise the move that threw the game away.** In summit 7 against the Consul, play
   the parrot, the speech, the garden, the coffee and the castle, and draw. The reveal says of the
   coffee, "You took it just in time." The debrief calls it "a gaffe that turned a win into a draw",
   since the railway would have won at once. Both are true, and the claim allows it, since it asks
   only whether the threat's maker had a win. Should the reveal own up to the blocker's win too?
3. **A wider font can push the board off a 360 by 640 screen,** as README.md warns. With the page's
   font changed to DejaVu Serif, 17 pixels were lost in the debrief, and 46 with the refusal. DejaVu
   Serif Condensed fitted. The fonts that real phones would pick weren't there to try.

### What was tried

- 72 random games through the page in the simulated browser, against each rank and a friend, with
  either opener, swaps at any move, and two more attempts at each summit against random ranks. The
  minutes, the credit, every gaffe and every lit piece were checked against a separate minimax and
  record, and the replies and the reveal against the rules run outside the page.
- In Chromium: double clicks on the buttons that change the screen, double taps on Try again, a held
  Enter, a friends' game by keyboard, the dialog left open while a game ends or the reveal plays, a
  hidden tab, dark mode, 14 odd links, and the browser's Back and Forward.
- The longest chapter and the longest verdict in 9,000 random games, at the two named phone sizes.
