@import "stet/look";

@palette { color: #1f7a55; gray: warm }

:root {
  --font-heading: "Iowan Old Style", "Palatino Linotype", Palatino, Georgia, serif;
  --typewriter: "Courier Prime", "Courier New", "Liberation Mono", monospace;

  --page: light-dark(#f6efdf, #1b1814);
  --panel: light-dark(#fffcf4, #26221c);
  --ink: light-dark(#2c2218, #f3ead8);
  --faint: light-dark(#72644f, #b0a38c);
  --line: light-dark(#dccfb4, #4a4134);
  --jungle: #173f31;
  --banana: #ffd23f;
  --banana-edge: #c99700;
  --banana-soft: light-dark(#ffeda8, #54440f);

  /* A pair has the same color wherever it's drawn. */
  --wanted: light-dark(#18794e, #5ccf98);
  --wrong-turn: light-dark(#c96a08, #f2a444);
  --missing: light-dark(#c22f45, #ff8494);
}

html, body { background: var(--page); color: var(--ink) }
h2 { margin: 0; font: 700 1.15rem/1.3 var(--font-heading) }
h2 small { margin-left: 0.3em; color: var(--faint); font: 400 0.85rem var(--font-sans) }

.confirm { background: var(--panel) }
.confirm h2 { margin-bottom: 14px; overflow-wrap: anywhere }

.panel {
  display: flex;
  flex-direction: column;
  gap: 10px;
  min-width: 0;
  padding: 14px 16px;
  border: 1px solid var(--line);
  border-radius: 14px;
  background: var(--panel);
}

@media (prefers-reduced-motion: no-preference) {
  html { scroll-behavior: smooth }
}
