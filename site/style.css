@import "stet/look";
@import "./layouts.css";

@palette { color: #2c5a49; gray: warm }

:root {
  --font-serif: "Iowan Old Style", "Palatino Linotype", Palatino, Georgia, "Liberation Serif", serif;
  --font-typed: "Courier Prime", "Courier New", "Liberation Mono", monospace;
  --font-sans: var(--font-serif);
  --font-heading: var(--font-serif);
  --font-size: 17px;
  --secondary: light-dark(#f1e8d2, #2e2b23);
  --note: light-dark(#fffcf3, #2b2821);
  --rule: light-dark(#cdbf9f, #4a4436);

  /* The boards are objects on a table, so they keep these colors in the dark too. */
  --ink: #2b2419;
  --paper: #fbf4e0;
  --land: #f0efd2;
  --curb: #5d5138;
  --gold: #f5b81f;
  --blue: #24559c;
  --red: #ad2f27;
}

html, body { background: light-dark(#f6efdf, #1b1915); }
p, h1, h2, h3 { margin: 0; }
.summit button:not(.primary, .ghost, .link, [role="tab"]) { border: 1px solid var(--rule); }

.blue { --side: var(--blue); --side-tint: #dbe7f8; --on-side: #fff; }
.red { --side: var(--red); --side-tint: #f9ddd6; --on-side: #fff; }
[data-taker="blue"] { --taker: var(--blue); }
[data-taker="red"] { --taker: var(--red); }

/* Each road has its own tint, so that the eye can follow it through a town. None is blue or red. */
.tint-0 { --tint: #ffe28a; }
.tint-1 { --tint: #d5c8ee; }
.tint-2 { --tint: #b9dd9b; }
.tint-3 { --tint: #cbb894; }
.tint-4 { --tint: #fffdf6; }
.tint-5 { --tint: #f7d0e4; }
.tint-6 { --tint: #fbc48f; }
.tint-7 { --tint: #d0d2d0; }
.tint-8 { --tint: #a6e0d2; }

@keyframes arrive { from { opacity: 0; translate: 0 -0.4rem; } }

@media (prefers-reduced-motion: reduce) {
  *, ::before, ::after { animation: none !important; transition: none !important; }
}
