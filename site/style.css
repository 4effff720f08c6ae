@import "stet/look";

@palette { color: #2c5a49; gray: warm }

:root {
  --font-serif: "Iowan Old Style", "Palatino Linotype", Palatino, Georgia, "Liberation Serif", serif;
  --font-typed: "Courier Prime", "Courier New", "Liberation Mono", monospace;
  --font-sans: var(--font-serif);
  --font-heading: var(--font-serif);
  --font-size: 17px;
  --secondary: light-dark(#f1e8d2, #2e2b23);
  --note: light-dark(#fffcf3, #2b2821);
  --rule: light-dark(#cdbf9f, #4a4436);

  /* The boards are objects on a table, so they keep these colors in the dark too. */
  --ink: #2b2419;
  --paper: #fbf4e0;
  --land: #f0efd2;
  --curb: #5d5138;
  --gold: #f5b81f;
  --blue: #24559c;
  --red: #ad2f27;
}

html, body { background: light-dark(#f6efdf, #1b1915); }
p, h1, h2, h3 { margin: 0; }
.summit button:not(.primary, .ghost, .link, [role="tab"]) { border: 1px solid var(--rule); }

.blue { --side: var(--blue); --side-tint: #dbe7f8; --on-side: #fff; }
.red { --side: var(--red); --side-tint: #f9ddd6; --on-side: #fff; }
[data-taker="blue"] { --taker: var(--blue); }
[data-taker="red"] { --taker: var(--red); }

/* Each road has its own tint, so that the eye can follow it through a town. None is blue or red. */
.tint-0 { --tint: #ffe28a; }
.tint-1 { --tint: #d5c8ee; }
.tint-2 { --tint: #b9dd9b; }
.tint-3 { --tint: #cbb894; }
.tint-4 { --tint: #fffdf6; }
.tint-5 { --tint: #f7d0e4; }
.tint-6 { --tint: #fbc48f; }
.tint-7 { --tint: #d0d2d0; }
.tint-8 { --tint: #a6e0d2; }

.summit {
  --board-size: clamp(24rem, min(100dvh - 6.5rem, 58vw), 56rem);

  /* There's room for the most that the interpreter says, so that the buttons and the board stay put. */
  --words-height: 10.5rem;
  --words-gap: 0.6rem;
  --words-size: 1rem;
  --words-padding: 0.6rem 0.85rem;
  --portrait-size: 4.5rem;

  display: grid;
  grid-template:
    "table masthead" auto
    "table briefing" auto
    "table notes" minmax(0, 1fr) / var(--board-size) minmax(0, 27rem);
  place-content: start center;
  gap: 1rem 2.25rem;
  min-height: 100dvh;
  padding: 1.25rem 1.5rem;
}

.masthead { grid-area: masthead; }
.masthead h1 { font-size: 2.1rem; font-weight: normal; line-height: 1.1; letter-spacing: -0.02em; }
.masthead em { color: var(--primary-text); }
.masthead p { margin-top: 0.4rem; color: var(--muted-foreground); font-size: 0.95rem; }
.masthead .row { margin-top: 0.6rem; }
.masthead button { margin-inline-start: auto; }
.docket, .attempt { font-family: var(--font-typed); font-size: 0.85rem; text-transform: uppercase; }
.attempt { color: var(--primary-text); font-weight: bold; }

.briefing { grid-area: briefing; display: grid; gap: 0.7rem; padding-top: 0.9rem; border-top: 3px double var(--rule); }
.briefing:focus { outline: none; }
.briefing h2 { font-size: 1.45rem; }

.table { grid-area: table; }
.table [role="tablist"] { container: tabs / inline-size; gap: 0; margin-bottom: 0.6rem; }
.table [role="tab"] { position: relative; flex: 1; justify-content: center; gap: 0.3em; padding-inline: 0; font-size: 1.05rem; }
.table [role="tabpanel"] { width: min(100%, var(--board-size)); margin: 0 auto; padding: 0; }

/* Beside the board, the notes have the rest of the screen, and scroll rather than outgrow it. */
.notes { grid-area: notes; display: flex; flex-direction: column; gap: 1rem; min-height: 16rem; contain: size; }

@keyframes arrive { from { opacity: 0; translate: 0 -0.4rem; } }

@media (max-width: 800px) {
  .summit {
    /* The board leaves this much of the height for the words and controls, at their longest. */
    --room-for-words: 30rem;
    --board-size: max(340px, 100svh - var(--room-for-words));

    grid-template: "masthead" "briefing" "table" "notes" / minmax(0, 40rem);
    gap: 0.75rem;
    padding: 0.9rem 0.6rem 2rem;
  }

  .masthead h1 { font-size: 1.7rem; }
  .notes { contain: none; }

  /* The interpreter's words and her picture have to fit on the screen together. */
  .summit:has(.narration, .debriefing) .masthead p { display: none; }
}

/* All but the minutes has to fit on the screen, so a small one gets smaller words and controls. */
@media (max-width: 500px), (max-height: 500px),
  (max-width: 800px) and (max-height: 1000px), (max-width: 1000px) and (max-height: 780px) {
  .summit {
    --room-for-words: 18.5rem;
    --words-height: 7.5rem;
    --words-gap: 0.25rem;
    --words-size: 0.875rem;
    --words-padding: 0.25rem 0.5rem;
    --portrait-size: 2.25rem;

    gap: 0.25rem 0.9rem;
    padding: 0.4rem 0.5rem;
  }

  .masthead button, .briefing button { min-height: 2rem; padding: 0 0.5rem; font-size: 0.875rem; }

  .masthead { display: grid; grid-template-columns: auto 1fr auto; column-gap: 0.5rem; align-items: center; }
  .masthead h1 { grid-column: 1 / 3; font-size: 1.15rem; }
  .masthead p { grid-area: 3 / 1 / auto / -1; margin: 0; font-size: 0.8rem; }
  .masthead .row { display: contents; }
  .masthead button { grid-area: 1 / 3 / 3; }
  .docket, .attempt { font-size: 0.75rem; }

  .briefing { gap: var(--words-gap); padding-top: 0.3rem; }
  .briefing h2 { font-size: 1.05rem; }
  .briefing p { font-size: var(--words-size); line-height: 1.25; }
  .briefing .row { --gap: 0.3rem; }
  .briefing button svg { display: none; }

  .table [role="tablist"] { margin-bottom: 0.25rem; }
  .table [role="tab"] { min-height: 2.25rem; font-size: 0.95rem; }
  .notes { gap: 0.5rem; min-height: 0; }
}

/* A scroll bar that takes up room gets it from the margins, and not from the smallest board. */
@media (360px <= width <= 500px) {
  .summit { padding-inline: min(0.5rem, (100% - 340px) / 2); }
}

@media (max-width: 500px) and (max-height: 700px), (max-height: 500px) {
  .masthead p { display: none; }
}

/* Held sideways, the board can have the whole height, and its tabs go beside it. */
@media (max-height: 500px) and (min-width: 600px), (max-height: 680px) and (700px <= width <= 800px) {
  .summit {
    --board-size: min(100dvh - 0.8rem, 50vw);

    grid-template:
      "board masthead" auto
      "board briefing" auto
      "board tabs" auto
      "board notes" minmax(3.75rem, 1fr) / var(--board-size) minmax(0, 27rem);
  }

  .table { display: contents; }
  .table [role="tablist"] { grid-area: tabs; }
  .table [role="tabpanel"] { grid-area: board; }
  .notes { contain: size; }
}

@media (prefers-reduced-motion: reduce) {
  *, ::before, ::after { animation: none !important; transition: none !important; }
}
