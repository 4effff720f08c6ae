# Lost in Polite Translation

This is a game, played in a web page, for two envoys who can't agree on what they're playing. One
claims complaint cards, and wants three that share a grievance. The other claims roads with
flattering names, and wants three that meet at a town. An interpreter sits between them, so "Your
soup is cold and late" arrives as "How bracing and unhurried is Ambrosia Way!" At the end, she shows
why a threat that was obscure to you was obvious to your rival.

## Running it

    stet run --watch    # serves it at http://127.0.0.1:8080
    stet release        # writes the site to site/dist

It's written in Stet, whose pages are experimental. This one has only been tried in Chromium.

## A first game

Each pair of boards is a numbered *summit*. Open <http://127.0.0.1:8080/?summit=7>, where you have
the cards and move first against the Consul, a computer rival. This game loses on purpose.

1. Click the parrot. The interpreter's *minutes* show that you said "Your parrot is lumpy, damp and
   late." and that the Consul heard "How shapely, dewy and unhurried is Phoenix Road!" The Consul
   takes the hotel.
2. Click the railway, which is late too. The Consul blocks you with the garden.
3. Click the coffee. The Consul takes the navy, and the page says "The Consul won!" and "The garden,
   the hotel and the navy are all ancient."
4. Click **Reveal what happened**, and watch. It goes back to move 5, and asks whether you can spot
   the threat. Then the cards turn into the Consul's map, where "Eden Walk and Palace Parade already
   ran into Old Timeless, and Gallant Quay was the only other way in." Last, it shows what the
   interpreter saw.

To win instead, reload the page, and click the parrot, the speech, the garden and the railway.

## Playing

- Click a card or a road to claim it, or use Tab and Enter.
- The **Complaints** and **Compliments** tabs swap views at any time. Your rival always has the
  other one.
- **New summit** deals new boards, and lets you choose who opens. You can play the Attaché, the
  Consul or the Ambassador, or a friend at the same screen, which changes boards after each move.
- **Go over the game** opens the *debrief*, which judges each move of a finished game. At any move
  that a person made, it offers **Try again from here**.
- The page's address is a link to the boards that are on it. Nothing is saved, so a reload starts
  those boards afresh against the Consul, as a first attempt.

## What is proved, and what is only tested

The rest of this page gives away the ending. Both boards are noughts and crosses: a card or a road
is a square of the *grid*, and a grievance or a town is a line.

`stet prove` proves these rules for every game.

- **The boards are the same game.** Only a pair that has passed a check can be played. It passes
  just when each card has exactly one road and each road one card, and the same sets of three win on
  the cards, on the map and on the grid.
- **Their labels are true.** Each grievance is on just the three cards that win with it, and its
  town is on just their roads. A road's stops are its own towns. A move's complaint names its card,
  and its compliment names that card's road.
- **Nobody is cheated.** An envoy has won just when they hold three cards that share a grievance,
  and just when they hold three roads that meet at a town. A win picks out the winner's sets, and no
  others. The envoys take turns, nothing is claimed twice or after the end, and only one can win.
- **The view doesn't matter.** The computer makes the same move whichever view is showing, or was
  showing earlier. Swapping changes nothing but the view.
- **The rivals play as promised.** Each claims something that's free, and never passes up a win.
  Failing a win, the Consul and the Ambassador block a threat if there is one. The Ambassador never
  loses, whoever opens.
- **The reveal and the debrief find what really happened,** and trying again restores the game as it
  stood. The finer rules say just how far that's proved.

The dealer itself isn't proved. Its work is checked on every deal, by checks that are proved, and it
would panic rather than use a bad pair.

The proofs stop short of the page, so these are only tested, by `stet test`.

- Example games test the controls, the dialog, the timers, a friend's turn at the screen, the count
  of attempts and all that's drawn. In summit 7 they read back every card, road, translation and
  label on the grid, and check that the grid's gold line is clear of the names.
- Generated games test that the sentences name the right envoy and pieces, through swaps and changes
  of rival. Generated summits test that translations list the right grievances and virtues.
- All 9,999 summits pass the checks, no two have the same boards, and each has one of the atlas's 20
  maps. On each map, a road runs through its own towns and clear of the others.
- A click claims the piece that it lands on, even where two roads run close. That's tried on five
  maps, of which the other 15 are reflections.
- In all 4,520 positions that it can face, each rival chooses as a plain model does. So the Attaché
  never notices a threat, and the Consul lays traps. Every move from every position is also judged
  as a plain model judges it.

## The finer rules

The rules in each list that's headed "Proved" are proved, though showing them on the page isn't. All
the others are only tested.

### Summits and rivals

- A summit fixes its rivals' replies. The Attaché can be beaten in every summit, whoever opens. The
  Consul can be beaten in every summit that the player opens, but in only about two thirds of the
  others. That's tried in all 9,999.
- The New summit dialog starts on the rival who's now at the table.
- A new summit keeps the board that's showing, and whichever friend opens gets it. From the reveal,
  or from the debrief's grid, it keeps the one on the table.

### The reveal

- It shows the threat that the game turned on, and then how the game ended. Choosing a chapter, or
  tabbing to the chapters, pauses it. Its last chapter offers the debrief.
- After a swap, it shows the threat's maker at the board that they had when the threat was to be
  answered.
- The threat is checked in all 510,336 games, and finding it never panics. The sentence about the
  block is checked in all 92,160 draws. Which block it picks in a draw, how it tells a draw without
  a threat, and what its last chapter lights are only tested.

Proved:

- The threat was really there, and was really missed, doubled or blocked. Only a draw that never had
  a threat is told without one.
- The reveal goes back to the position and the board where the threat had to be answered. It lights
  the threat there, then on the other board, and then on the grid.
- A double threat is called hopeless only if every move lost. A block is "just in time" only if the
  threat's maker never had a win to take, and the blocker couldn't have won with that move, so it's
  never a gaffe.
- Otherwise it finds a win that was really passed up. For a block, that's the threat's maker's if
  they ever had one, and else the blocker's.

### The debrief

An envoy's *prospect* is the win, draw or loss that they'd get if both played perfectly from there.
A *gaffe* is a move that makes its maker's prospect worse. The computer is judged too.

- It shows one move at a time, with a dashed line round the piece that was taken. Back and Next step
  through the moves, and so does choosing one in the minutes, which mark the gaffes only while it's
  open.
- A gaffe's verdict gives the prospect before and after, and any other gives just the prospect. A
  verdict names its pieces in the words of the view that's showing, in alphabetical order. With no
  gaffes, move 1 says that both envoys were flawless.
- It opens on the view that was showing, which from the reveal's last chapter is the grid.
- The grid is a third view, with the cards' names, once the reveal has turned to it since the page
  loaded. Until then nothing gives it away, not even the titles on the reveal's tabs.
- **Back to the table** returns to the finished game and its view, unchanged.

Proved:

- It opens at the last gaffe, or else at move 1, with the rival who finished the game chosen.
  Stepping, swapping and choosing a rival each change just that one thing, so the other two last.
- Each move is shown from the position just before it, with its maker's true prospects, and is a
  gaffe just when they got worse. So a winning move, or one in a game already lost, is never blamed.
- For a gaffe, it offers and lights just the pieces that would have kept the prospect, in every
  view, and none leads to a forced loss. For any other move it lights no piece.
- If a move passed up an immediate win, its verdict has just the pieces that would have won.

### Trying again

- Against the computer, a choice of its three ranks is beside the button. The choice does nothing to
  the game until the player tries again. Friends have no choice.
- While a rival who declines is chosen, the page says so, and the button is disabled.
- The minutes and the debrief name the rival who was at the table for each move. The reveal names
  the rival who made its threat, or who had to answer it. The result, there and on the table, names
  the rival who finished the game.
- "Attempt 2", then 3 and so on, shows beside the summit's number, until there's a new summit. The
  reveal and the debrief tell only of the current attempt.

Proved:

- Only a person's move can be taken back, and all later ones go with it. It's then their turn
  against the chosen rival, on the board that they made that move on. The boards, the opener and the
  earlier moves stay.
- Any rank can take over from another, but the Ambassador declines where the player's prospect is a
  win, which is why it never loses. That goes for an Ambassador who finished the game too, at a move
  from before it sat down. A friend and the computer never take over from each other.
- The rival that a move was made against is never refused. The game is then just as it was before
  that move, so the same moves get the same replies.
- The rival who's at the table plays on, just as that rank would after the same moves on these
  boards. Each move stays recorded with that rival and its maker's board, through any number of
  attempts, so none is credited to a rival who didn't make it.

### Screens

- On any screen that's at least as wide and as tall as one of 360 by 640, 720 by 540 and 844 by 390,
  the board, its words and its controls are on the screen together, and so is the whole New summit
  dialog. The board is square, and at least 340 pixels across. Only the minutes may need scrolling,
  and choosing a move there scrolls back up.
- Where the minutes are beside the board on such a screen, play shows the newest move whole, as said
  and as heard. They use the free height before they scroll.
- Both are tested on over 200 screens, which include the edges of each layout, in the Liberation
  fonts. Upright, there's room for only about two more lines in a wider font, or one while the
  Ambassador's refusal shows.
- Each new move, and trying again, brings the minutes back to their newest entry, and never scrolls
  the page away from the board. If the minutes are below the board, and the page has been scrolled
  past their newest entry, it goes back up to the board, which has that entry under it.

## The code

The code is in site/src, and a file's tests and styles have its name. The colors and fonts are in
site/style.css, and site/layouts.css names the layouts and says how to move their edges.

| Part | Files |
|-|-|
| The rules | grid, game, boards, rival, summit |
| Perfect play, for the proofs | foresight |
| Making boards | phrasebook, atlas, deal, island |
| The page's state | session, mode |
| The reveal | turning_point, reveal, reveal_words, reveal_panel |
| The debrief | verdict, debrief, debrief_words, debrief_panel |
| What the picture shows | form, scene |
| The animation's arithmetic | geometry, blend, poses |
| The picture | stage, piece, card_table, road_map, scenery, slate, threads |
| The rest of the page | app, wording, interpreter, minutes, invitation, layouts |
| Tests that span several files | friends, attempts, takeovers, scrolling |
| The tests' shared games, steps and screens | sample_games, helpers, screens |

The page uses Stet's look, icons, tabs and dialog. It leaves out tooltips, since every control has
its words showing, and shortcuts, since Tab and Enter reach everything. The choice of rival is the
browser's own select, since three plain words need neither menus' markup nor combobox's search.
