# Lost in Polite Translation

A game for two envoys who can't agree on what they're playing. One claims complaint cards, and wants
three that share a grievance. The other claims roads with flattering names, and wants three that
meet at a town. An interpreter sits between them, so "Your soup is cold and late" arrives as "How
bracing and unhurried is Ambrosia Way!"

    stet run --watch    # serves it at http://127.0.0.1:8080
    stet release        # writes the site to site/dist

It's written in Stet, whose pages are experimental. This one has only been tried in Chromium.

## Questions for the owner

The spec doesn't settle these, so each says what the page does today.

- **Should a game outlast a reload?** It doesn't: the moves and the choice of rival are lost without
  a warning, and only the boards come back. They could be kept in the tab's storage.
- **Whose view should the reveal show after a swap?** It shows the threat's maker at the board
  opposite the one where it had to be answered. If the boards were swapped in between, that isn't
  the board that they made it on. Using that one would sometimes show the same board twice.
- **Should friends keep their boards from one summit to the next?** Whoever opens gets the board
  that was showing, so the two may change places. Blue could always keep the same one.

## Playing

- Click a card or a road to claim it, or use Tab and Enter.
- The tabs above the board swap views at any time. Your rival always has the other one.
- When the game ends, **Reveal what happened** goes back to the threat that it turned on. You see it
  on the board where it had to be spotted, then across the table, and then as the interpreter did.
  Choosing a chapter, or tabbing to the chapters, pauses it.
- **New summit** deals new boards. You can play one of three computer rivals, or a friend at the
  same screen, which changes boards after each move.
- The page's address is a link to the boards that are on it. Nothing is saved, so a reload starts
  those boards again, against the Consul.

## The rules that it keeps

This gives away the ending: both boards are noughts and crosses. A card or a road is a square, and a
grievance or a town is a line.

**Proved,** by `stet prove`, and where each proof stops. None of them is about what's drawn.

- **The boards.** A game can only be played on boards that have passed `boards.verify`. It accepts a
  pair just when each card has exactly one road and each road one card, and the same sets of three
  win on the cards, on the map and on the grid.
- **Their labels.** Each line's town and grievance, which the map, the verdict and the reveal read,
  are on just that line's roads and cards. A card's grievances translate to just the towns on its
  road, and a road's stops are its own towns' sites. The curve through the stops is only tested.
- **Winning.** An envoy has won just when they hold three cards that share a grievance, and just
  when they hold three roads that meet at a town. The sets that a win lights are just the winner's.
- **Turns.** The envoys take turns, nothing is claimed twice or after the end, and there are never
  two winners. A move is recorded with the board that its maker had, and changes nothing else.
- **The view.** The computer makes the same move whichever view is showing, or was showing earlier.
  Swapping changes nothing but the view.
- **The rival.** The rank that a summit began with makes all of the computer's moves. On its turn,
  it always claims something that's free, and never passes up a win. Failing that, the Consul and
  the Ambassador block a threat if there is one. The Ambassador never loses, whoever opens. That the
  page begins the summit that the dialog asked for is only tested.
- **The interpreter.** A move's complaint and its compliment name a card and that card's own road.
  The lists of grievances and virtues in them are only tested, and so is the page's asking for the
  right move's words.
- **The reveal.** Whoever opened, the threat that it picks was really there, was made by the side
  that it says, and was really missed, doubled or blocked. A double threat counts as hopeless only
  if every move lost, and a block as in time only if the threat's maker never had a win to take.
  Otherwise it finds a win that was really passed up. It finds no threat only in a draw that never
  had one. It goes back to that position on the board where the threat had to be answered, and
  lights it there, on the other board and on the grid. Which block a draw is told by, the story of a
  draw without a threat, what the last chapter lights, and the story's sentences are only tested.

**Checked on every deal.** The first two of those hold because the dealer checks its own boards and
labels, and would panic rather than use bad ones. The checks are proved, and the dealer isn't.

**Only tested,** by `stet test`:

- All 9,999 summits pass both checks, no two have the same boards, and each one's map is one of the
  20 in the atlas. On all of those, each road runs through its own towns and clear of the others.
- In all 4,520 positions that it can face, each rank chooses as a plain model does. So the Attaché
  never notices a threat, the Consul lays traps, and both can be beaten.
- Finding the reveal's threat doesn't panic in any of the 510,336 games, and it's checked in each.
- The page itself, by example games: the dialog, the timers, a friend's turn at the screen, that a
  click claims the piece that it lands on, and all that's drawn. In summit 7, that includes every
  card, road and translation, and every label on the grid.
- Where two roads run close, the pointer is on the one that shows. That's tried on the atlas's five
  plans, of which the other 15 are reflections.
- The story's sentences name the right envoy and pieces, in generated games with swaps at any move.

## The code

It's all in site/src, with each file's tests and styles beside it.

| Part | Files |
|-|-|
| The rules | grid, game, boards, rival, summit |
| Perfect play, for the Ambassador's proof | foresight |
| Making boards | phrasebook, atlas, deal, island |
| The reveal, and other words | turning_point, story, wording |
| The animation's arithmetic | geometry, blend, poses, scene |
| State | session, playback |
| The picture | stage, piece, card_table, road_map, scenery, slate, threads |
| The rest of the page | app, interpreter, minutes, narration, invitation |

The page uses Stet's look, icons, tabs and dialog. It leaves out tooltips, since every control has
its label showing, and shortcuts, since Tab and Enter reach everything.
