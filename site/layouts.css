/*
Where everything lies, on each size of screen. All but the minutes has to fit on the screen at once,
with a board of at least 340 pixels. A layout is an arrangement and a size of words, and there are
five. Sizes are in pixels.

  Layout        Arrangement   Words  Screens
  Desktop       side by side  large  over 1000 wide and 500 tall, or over 800 wide and 780 tall
  Small window  side by side  small  801 to 1000 wide, and 501 to 780 tall
  Tall tablet   stacked       large  501 to 800 wide, and over 1000 tall
  Sideways      sideways      small  from 600 wide and up to 500 tall,
                                     or 700 to 800 wide and up to 680 tall
  Upright       stacked       small  all the rest: upright phones, and small tablets

Side by side, the board is under its tabs, with the words and the minutes in a column beside it.
Stacked, the words, the tabs, the board and the minutes are in one column. Sideways, the tabs join
the words and the minutes, so that the board can have the whole height.

Each edge is a round number near the size where something stops fitting.

  Width   500  Ordinary upright phones are narrower, and large words wrap too often on them.
          600  Anything narrower hasn't the room for two columns, even with small words.
          700  From here, half the width holds a board of 350, and leaves 320 for the words.
          800  Side by side, the words' column is down to about 250 here.
         1000  Above this, that column is about as wide as a phone, so large words wrap less.
  Height  500  Side by side, the board and its tabs need 488, which sideways phones haven't got.
          680  Stacked, the board needs 636. Up to here, it's about as large sideways.
          700  Up to here, an upright phone can't spare the two lines of the tagline.
          780  In the narrowest column, the longest verdict needs about 770 in large words.
         1000  Stacked, large words take 480, so above this they leave a board of over 520.

The desktop's rules come first. Each query then changes only those, and never what another query
has set, so the queries can be in any order.

To move an edge, change it in the lists above and in each query below that has it, since layouts
that meet at an edge both name it. No other file repeats one. The tests read the edges from the
queries, so write each as `(width <= 800px)`, with one comparison. They also know the board's width
on eight screens, in layouts.tests. The New summit dialog has its own edges, in invitation.css.
*/

/* Desktop: side by side, with large words. */

.summit {
  --board-size: clamp(24rem, min(100dvh - 6.5rem, 58vw), 56rem);

  /* There's room for the most that the interpreter says, so that the buttons and the board stay put. */
  --words-height: 10.5rem;
  --words-gap: 0.6rem;
  --words-size: 1rem;
  --words-padding: 0.6rem 0.85rem;
  --portrait-size: 4.5rem;

  display: grid;
  grid-template:
    "table masthead" auto
    "table briefing" auto
    "table notes" minmax(0, 1fr) / var(--board-size) minmax(0, 27rem);
  place-content: start center;
  gap: 1rem 2.25rem;
  min-height: 100dvh;
  padding: 1.25rem 1.5rem;
}

.masthead { grid-area: masthead; }
.masthead h1 { font-size: 2.1rem; font-weight: normal; line-height: 1.1; letter-spacing: -0.02em; }
.masthead em { color: var(--primary-text); }
.masthead p { margin-top: 0.4rem; color: var(--muted-foreground); font-size: 0.95rem; }
.masthead .row { margin-top: 0.6rem; }
.masthead button { margin-inline-start: auto; }
.docket, .attempt { font-family: var(--font-typed); font-size: 0.85rem; text-transform: uppercase; }
.attempt { color: var(--primary-text); font-weight: bold; }

.briefing { grid-area: briefing; display: grid; gap: 0.7rem; padding-top: 0.9rem; border-top: 3px double var(--rule); }
.briefing:focus { outline: none; }
.briefing h2 { font-size: 1.45rem; }

.table { grid-area: table; }
.table [role="tablist"] { container: tabs / inline-size; gap: 0; margin-bottom: 0.6rem; }
.table [role="tab"] { position: relative; flex: 1; justify-content: center; gap: 0.3em; padding-inline: 0; font-size: 1.05rem; }
.table [role="tabpanel"] { width: min(100%, var(--board-size)); margin: 0 auto; padding: 0; }

/* Beside the board, the notes have the rest of the screen, and scroll rather than outgrow it. */
.notes { grid-area: notes; display: flex; flex-direction: column; gap: 1rem; min-height: 16rem; contain: size; }

/* Stacked, for the upright layout and the tall tablet. It ends where sideways begins.
   src/layouts.stet finds this query by the first word of this comment. */
@media (width < 600px), (width < 700px) and (height > 500px), (width <= 800px) and (height > 680px) {
  .summit {
    /* The board leaves enough of the height for the words and controls, at their longest. */
    --board-size: max(340px, 100svh - var(--room-for-words));

    grid-template: "masthead" "briefing" "table" "notes" / minmax(0, 40rem);
  }

  .notes { contain: none; }
}

/* Sideways, for a phone or a folding phone that's too low to stack. */
@media (width >= 600px) and (height <= 500px),
  (width >= 700px) and (width <= 800px) and (height <= 680px) {
  .summit {
    --board-size: min(100dvh - 0.8rem, 50vw);

    grid-template:
      "board masthead" auto
      "board briefing" auto
      "board tabs" auto
      "board notes" minmax(3.75rem, 1fr) / var(--board-size) minmax(0, 27rem);
  }

  .table { display: contents; }
  .table [role="tablist"] { grid-area: tabs; }
  .table [role="tabpanel"] { grid-area: board; }
}

/* The tall tablet, which is the only stacked layout with room for large words. */
@media (width > 500px) and (width <= 800px) and (height > 1000px) {
  .summit { --room-for-words: 30rem; gap: 0.75rem; padding: 0.9rem 0.6rem 2rem; }
  .masthead h1 { font-size: 1.7rem; }
}

/* Small words and controls, for the upright and sideways layouts and the small window. */
@media (width <= 500px), (height <= 500px),
  (width <= 800px) and (height <= 1000px), (width <= 1000px) and (height <= 780px) {
  .summit {
    --room-for-words: 18.5rem;
    --words-height: 7.5rem;
    --words-gap: 0.25rem;
    --words-size: 0.875rem;
    --words-padding: 0.25rem 0.5rem;
    --portrait-size: 2.25rem;

    gap: 0.25rem 0.9rem;
    padding: 0.4rem var(--phone-margin, 0.5rem);
  }

  .masthead button, .briefing button { min-height: 2rem; padding: 0 0.5rem; font-size: 0.875rem; }

  .masthead { display: grid; grid-template-columns: auto 1fr auto; column-gap: 0.5rem; align-items: center; }
  .masthead h1 { grid-column: 1 / 3; font-size: 1.15rem; }
  .masthead p { grid-area: 3 / 1 / auto / -1; margin: 0; font-size: 0.8rem; }
  .masthead .row { display: contents; }
  .masthead button { grid-area: 1 / 3 / 3; }
  .docket, .attempt { font-size: 0.75rem; }

  .briefing { gap: var(--words-gap); padding-top: 0.3rem; }
  .briefing h2 { font-size: 1.05rem; }
  .briefing p { font-size: var(--words-size); line-height: 1.25; }
  .briefing .row { --gap: 0.3rem; }
  .briefing button svg { display: none; }

  .briefing .ways-out .primary { padding-inline: 0.35rem; }
  .briefing .ways-out .ghost { padding-inline: 0.1rem; }
  .briefing .ways-out select { height: 2rem; min-height: 0; padding: 0 1.6rem 0 0.3rem; font-size: 0.875rem; }
  .briefing p.refusal { font-size: 0.8rem; line-height: 1; }

  .table [role="tablist"] { margin-bottom: 0.25rem; }
  .table [role="tab"] { min-height: 2.25rem; font-size: 0.95rem; }
  .notes { gap: 0.5rem; min-height: 0; }
}

/* The rest are finishing touches, which each win back a little room. */

/* On a phone, a scroll bar gets its room from the margins, and not from the smallest board. */
@media (width >= 360px) and (width <= 500px) {
  .summit { --phone-margin: min(0.5rem, (100% - 340px) / 2); }
}

/* A short phone, held either way, has no tagline. */
@media (width <= 500px) and (height <= 700px), (height <= 500px) {
  .masthead p { display: none; }
}

/* Nor has any narrow screen in the reveal or the debrief, whose words are longer. */
@media (width <= 800px) {
  .summit:has(.reveal-panel, .debrief-panel) .masthead p { display: none; }
}

/* A small tablet's column can be narrower than a phone, but has the height for the debrief's
   controls to wrap, so the choice of rival keeps its full width. */
@media (width > 500px) and (width <= 1000px) and (height > 500px) {
  .summit { --rival-width: auto; }
}
