# Lost in Polite Translation

A game for two envoys who can't agree on what they're playing. One claims complaint cards, and wants
three that share a grievance. The other claims roads with flattering names, and wants three that
meet at a town. An interpreter sits between them, so "Your soup is cold and late" arrives as "How
bracing and unhurried is Ambrosia Way!"

    stet run --watch    # serves it at http://127.0.0.1:8080
    stet release        # writes the site to site/dist

It's written in Stet, whose pages are experimental. This one has only been tried in Chromium.

## Playing

- Click a card or a road to claim it, or use Tab and Enter.
- The tabs above the board swap views at any time. Your rival always has the other one.
- When the game ends, **Reveal what happened** goes back to the threat that it turned on. You see it
  on the board where it had to be spotted, then across the table, and then as the interpreter did.
- **New summit** deals new boards. You can play one of three computer rivals, or a friend at the
  same screen, which changes boards after each move.
- The page's address is a link to the boards that are on it. Nothing is saved, so a reload starts
  those boards again, against the Consul.

## The rules that it keeps

This gives away the ending: both boards are noughts and crosses. A card or a road is a square, and a
grievance or a town is a line.

**Proved,** by `stet prove`:

- A game can only be played on boards that have passed the check in `boards.verify`. It accepts a
  pair just when each card has exactly one road and each road one card, and the same sets of three
  win on the cards, on the map and on the grid. The check runs on every deal.
- On such boards, an envoy has won just when they hold three cards that share a grievance, and just
  when they hold three roads that meet at a town.
- The computer makes the same move whichever view is showing, or was showing earlier. Swapping
  changes nothing but the view.
- The envoys take turns, nothing is claimed twice or after the end, and there are never two winners.
- On its turn, the computer always claims something that's free, and never passes up a win. Failing
  that, the Consul and the Ambassador block a threat if there is one.

**Only tested,** by `stet test`:

- All 9,999 summits pass the check. The dealer isn't proved, and would panic if one didn't.
- The Ambassador never loses, over every line of play, and the other two can be beaten.
- The threat that the reveal picks was really there, in all 255,168 games that blue can open.
- On all 20 maps, each road runs through its own towns and clear of the others.
- Everything that's drawn or said: the boards, the translations, the animation and its story, and
  that a click claims the piece that it lands on.

## The code

It's all in site/src, with each file's tests and styles beside it.

| Part | Files |
|-|-|
| The rules | grid, game, boards, rival, summit |
| Making boards | phrasebook, atlas, deal, island |
| The reveal, and other words | turning_point, story, wording |
| The animation's arithmetic | geometry, blend, poses, scene |
| State | session, playback |
| The picture | stage, piece, card_table, road_map, scenery, slate, threads |
| The rest of the page | app, interpreter, minutes, narration, invitation |

The page uses Stet's look, icons, tabs and dialog. It leaves out tooltips, since every control has
its label showing, and shortcuts, since Tab and Enter reach everything.
