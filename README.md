# Lost in Polite Translation

A game for two envoys who can't agree on what they're playing. One claims complaint cards, and wants
three that share a grievance. The other claims roads with flattering names, and wants three that
meet at a town. An interpreter sits between them, so "Your soup is cold and late" arrives as "How
bracing and unhurried is Ambrosia Way!"

    stet run --watch    # serves it at http://127.0.0.1:8080
    stet release        # writes the site to site/dist

It's written in Stet, whose pages are experimental. This one has only been tried in Chromium.

## Playing

- Click a card or a road to claim it, or use Tab and Enter.
- The tabs above the board swap views at any time. Your rival always has the other one.
- When the game ends, **Reveal what happened** goes back to the threat that it turned on. You see it
  on the board where it had to be spotted, then across the table, and then as the interpreter did.
  Choosing a chapter, or tabbing to the chapters, pauses it. After a swap, it shows the threat's
  maker at the board that they had when the threat was to be answered.
- **New summit** deals new boards. You can play one of three computer rivals, or a friend at the
  same screen, which changes boards after each move. Whichever friend opens gets the board that's
  showing. During the reveal, that means the one on the table. The dialog starts on the rival who's
  now at the table.
- A summit fixes its rivals' replies. The Attaché can be beaten in every summit, whoever opens. The
  Consul can be beaten in every summit that the player opens, but in only about two thirds of the
  others. The Ambassador never loses.
- The page's address is a link to the boards that are on it. Nothing is saved, so a reload starts
  those boards afresh against the Consul, as a first attempt.
- On any screen that's at least as wide and as tall as one of 360 by 640, 720 by 540 and 844 by 390,
  the board, its words and its controls are on the screen together, and so is the whole New summit
  dialog. The board is square, and at least 340 pixels across. Only the minutes may need scrolling,
  and choosing a move there scrolls back up.
- Where the minutes are beside the board on such a screen, play shows the newest move whole, as said
  and as heard. They use the free height before they scroll.
- Each new move, and trying again, brings the minutes back to their newest entry. That never scrolls
  the page away from the board. If the minutes are below the board, and the page has been scrolled
  past their newest entry, it goes back up to the board, which has that entry under it.

### Going over a game

A finished game offers **Go over the game**, and so does the reveal's last chapter. This debrief
shows one move at a time, on the position just before it, with a dashed line round the piece that
was taken. Back and Next step through the moves, and so does choosing one in the minutes.

- An envoy's *prospect* is the win, draw or loss that they'd get if both played perfectly from
  there. A *gaffe* is a move that makes its maker's prospect worse. The computer is judged too.
- A gaffe's verdict gives the prospect before and after, and names and lights every piece that would
  have kept it. Any other verdict gives the prospect, and lights nothing. If a move passed up an
  immediate win, its verdict names every piece that would have won.
- It opens at the last gaffe, or else at move 1, where it says that both envoys were flawless. The
  minutes mark the gaffes only while it's open.
- It opens on the view that was showing, which from the reveal's last chapter is the grid. Swapping
  keeps the move, and the verdict uses that view's names, in alphabetical order.
- The grid is a third view, with the cards' names, once the reveal has turned to it since the page
  loaded. Until then nothing gives it away, not even the titles on the reveal's tabs.
- **Back to the table** returns to the finished game and its view, unchanged.
- A new summit that's called from the debrief has the debrief's board, or the table's if that was
  the grid.

### Trying again

At any move that a person made, the debrief offers **Try again from here**. That move and all later
ones are taken back, and its maker is to play, on the board that they made it on.

- The boards, the opener and the earlier minutes stay.
- Against the computer, a choice of its three ranks is beside the button. Friends have no choice.
  Each debrief opens with the rival who finished the game chosen. Another choice lasts through steps
  and swaps, and does nothing to the game until the player tries again.
- The chosen rival plays on, and replies just as that rank would to the same moves on these boards.
  So a player who leaves the choice alone gets the replies of a first attempt.
- The Ambassador never loses, so it won't take over where the player's prospect is a win. While it's
  chosen at such a move, the page says so, and the button is disabled. That goes for an Ambassador
  who finished the game too, at a move from before it sat down.
- Earlier moves stay with the rival who was at the table for them, in the minutes and the debrief.
  The reveal names the rival who made its threat, or who had to answer it. The result, there and on
  the table, names the rival who finished the game. No move is ever credited to a rival who didn't
  make it.
- "Attempt 2", then 3 and so on, shows beside the summit's number, until there's a new summit. The
  reveal and the debrief tell only of the current attempt.

## The rules that it keeps

This gives away the ending: both boards are noughts and crosses. A card or a road is a square, and a
grievance or a town is a line.

**Proved,** by `stet prove`. The proofs cover the rules, and stop short of the page. So it's only
tested that each control and timer does the right thing to the right move, that the sentences name
the right envoy and pieces, that attempts are counted, and that the picture is drawn as it should be.

- **The boards.** A game can only be played on boards that have passed a check. A pair passes just
  when each card has exactly one road and each road one card, and the same sets of three win on the
  cards, on the map and on the grid.
- **Their labels.** Each grievance is on just the three cards that win with it, and its town is on
  just their roads. A road's stops on the map are its own towns.
- **Winning.** An envoy has won just when they hold three cards that share a grievance, and just
  when they hold three roads that meet at a town. A win picks out the winner's sets, and no others.
- **Turns.** The envoys take turns, nothing is claimed twice or after the end, and there are never
  two winners. Each move is recorded with its maker's board and the rival who was at the table.
- **The view.** The computer makes the same move whichever view is showing, or was showing earlier.
  Swapping changes nothing but the view.
- **The rival.** The rank that's at the table makes the computer's moves. It always claims something
  that's free, and never passes up a win. If it can't win, the Consul or the Ambassador blocks a
  threat if there is one. The Ambassador never loses, whoever opens. That holds when it takes over
  too, but only because it declines a game that's already lost.
- **Credit.** Each of the computer's moves stays recorded under the rank that made it, through any
  number of attempts, and is the very move that this rank makes there.
- **The interpreter.** A move's complaint names its card, and its compliment names that card's road.
  The grievances and virtues that they list are only tested.
- **The reveal.** The threat that it picks was really there, and was really missed, doubled or
  blocked. Only a draw that never had a threat is told without one.
  - A double threat is called hopeless only if every move lost. A block is "just in time" only if
    the threat's maker never had a win to take, and the blocker couldn't have won with that move. So
    it's never a move that the debrief calls a gaffe.
  - Otherwise it finds a win that was really passed up. For a block, that's the maker's if they ever
    had one, and else the blocker's.
  - It goes back to the position and the board where the threat had to be answered, and lights the
    threat there, on the other board and on the grid.
  - Which block it picks in a draw, how it tells a draw without a threat, and what its last chapter
    lights are only tested.
- **The debrief.** It opens at the last gaffe, or else at move 1, with the rival who finished chosen.
  - Each move is shown from the position just before it, with its maker's true prospect before and
    after. It's a gaffe just when that got worse, so a winning move, or one in a game already lost,
    is never blamed.
  - For a gaffe, the pieces that are offered and lit are just those that would have kept the
    prospect, in every view. None leads to a forced loss. The wins that a move is said to have
    passed up are just those that were there.
  - Stepping, swapping and choosing a rival each change just that one thing in the debrief.
- **Trying again.** Only a person's move can be taken back. It's then their turn against the chosen
  rival, on the board that they made that move on. The boards, the opener and the earlier moves stay.
  - Any rank can take over from another, except the Ambassador where the person has a sure win. A
    friend and the computer never take over from each other.
  - The rival that the move was made against is never refused. The game is then just as it was
    before that move, so the same moves get the same replies.

**Checked on every deal.** The rules on the boards and their labels hold because the dealer checks
its own work, and would panic rather than use a bad pair. The checks are proved, and the dealer isn't.

**Only tested,** by `stet test`:

- All 9,999 summits pass both checks, no two have the same boards, and each one's map is one of the
  20 in the atlas. On all of those, each road runs through its own towns and clear of the others.
- In all 4,520 positions that it can face, each rank chooses as a plain model does. So the Attaché
  never notices a threat, and the Consul lays traps.
- Who can be beaten, and where, is tried in all 9,999 summits, with each one's own replies.
- Every move from every position, whoever opened, is also judged as a plain model judges it.
- Finding the reveal's threat doesn't panic in any of the 510,336 games, and it's checked in each.
  So is the sentence about the block, in each of the 92,160 draws.
- The page itself, by example games: the dialog, the timers, a friend's turn at the screen, that a
  click claims the piece that it lands on, and all that's drawn. In summit 7, that includes every
  card, road and translation, and every label on the grid.
- Where two roads run close, the pointer is on the one that shows. That's tried on the atlas's five
  plans, of which the other 15 are reflections.
- The story's sentences name the right envoy and pieces, in generated games with swaps at any move.
  So do the debrief's, in each view. The story names the right rival wherever another takes over.
- The grid can't be chosen until the reveal has shown it, and its gold line is clear of the names.
- Play, the reveal, the debrief and the New summit dialog fit on about 200 screens, which include the
  edges of each layout. That's in the Liberation fonts. Upright, there's room for only about two more
  lines in a wider one, or one while the Ambassador's refusal shows.
- On those screens, the minutes beside the board have room for one of the longest entries.
- The minutes come back to their newest entry, in random games that are scrolled at random.

## The code

It's all in site/src, with each file's tests and styles beside it.

| Part | Files |
|-|-|
| The rules | grid, game, boards, rival, summit |
| Perfect play, for the proofs | foresight |
| The debrief | verdict, debrief, commentary |
| Making boards | phrasebook, atlas, deal, island |
| The reveal, and other words | turning_point, story, wording |
| The animation's arithmetic | geometry, blend, poses, scene |
| State | session, playback, review |
| The picture | stage, piece, card_table, road_map, scenery, slate, threads |
| The rest of the page | app, interpreter, minutes, narration, debriefing, invitation |

The page uses Stet's look, icons, tabs and dialog. It leaves out tooltips, since every control has
its words showing, and shortcuts, since Tab and Enter reach everything. The choice of rival is the
browser's own select, since three plain words need neither menus' markup nor combobox's search.
