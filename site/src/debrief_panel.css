/* The sizes that depend on the screen are in layouts.css. */

/* Back and Next are beside the heading, where a longer verdict doesn't move them. */
.debrief-panel { display: grid; grid-template: auto 1fr / 1fr auto; gap: var(--words-gap) 0.4rem; min-height: var(--words-height); }
.verdict { grid-area: 1 / 1 / -1 / -1; display: grid; grid-template: subgrid / subgrid; }
.verdict h2 { align-self: center; }
.verdict :global(.aside) { grid-column: 1 / -1; align-self: start; }
.steps { grid-area: 1 / 2; --gap: 0.4rem; }

/* The three controls share one line. In a wide font, the choice gives up some room before they wrap. */
.ways-out { --gap: 0.4rem; }
.ways-out button { padding-inline: 0.5rem; }
.ways-out select { flex: 1 1 var(--rival-width, 4.5rem); min-width: 0; max-width: max-content; text-overflow: ellipsis; }
.refusal { color: var(--muted-foreground); font-style: italic; }
