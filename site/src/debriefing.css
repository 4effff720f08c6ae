/* Back and Next are beside the heading, where a longer verdict doesn't move them. */
.debriefing { display: grid; grid-template: auto 1fr / 1fr auto; gap: var(--words-gap) 0.4rem; min-height: var(--words-height); }
.verdict { grid-area: 1 / 1 / -1 / -1; display: grid; grid-template: subgrid / subgrid; }
.verdict h2 { align-self: center; }
.verdict :global(.aside) { grid-column: 1 / -1; align-self: start; }
.steps { grid-area: 1 / 2; --gap: 0.4rem; }

/* The three controls share one line. In a wide font, the choice gives up some room before they wrap. */
.ways-out { --gap: 0.4rem; }
.ways-out button { padding-inline: 0.5rem; }
.ways-out select { flex: 1 1 4.5rem; min-width: 0; max-width: max-content; text-overflow: ellipsis; }
.refusal { color: var(--muted-foreground); font-style: italic; }

/* A small tablet's column can be narrower than a phone, but has the height for them to wrap. */
@media (500px < width <= 1000px) and (height > 500px) {
  .ways-out select { flex-basis: auto; }
}

/* These are the screens on which style.css makes the controls smaller. */
@media (max-width: 500px), (max-height: 500px),
  (max-width: 800px) and (max-height: 1000px), (max-width: 1000px) and (max-height: 780px) {
  .ways-out .primary { padding-inline: 0.35rem; }
  .ways-out .ghost { padding-inline: 0.1rem; }
  .ways-out select { height: 2rem; min-height: 0; padding: 0 1.6rem 0 0.3rem; font-size: 0.875rem; }
  p.refusal { font-size: 0.8rem; line-height: 1; }
}
