@import "stet/look";

/* The build works out the page's colors from this one. A view's own styles are beside its file. */
@palette { color: #1f7a5c }

:root {
  --radius: 12px;
  --font-size: 16px;
  --font-sans: ui-rounded, "SF Pro Rounded", Nunito, "Trebuchet MS", system-ui, sans-serif;
  --font-heading: var(--font-sans);
  --paper: light-dark(#f6f3e8, #101c1b);
  --card: light-dark(#fffdf7, #1a2927);
  --tile: #fffaea;
  --tile-edge: #d9c9a0;
  --tile-ink: #22302b;
}

/* What became of a letter. */
.kept { --fate: #b9e8b0; }
.swapped { --fate: #ffd166; }
.added { --fate: #a5d8ff; }
.dropped { --fate: #ffb0a8; }

/* How a leap would go. */
.clear { --tone: #1f9d55; }
.risky { --tone: #e08a00; }
.refused { --tone: #e0443e; }

html, body { background: var(--paper); }

/* Only some days need a scroll bar, and the arrows must not move when it comes and goes. */
html { overflow-y: scroll; }

main { max-width: 72rem; margin: 0 auto; padding: 0.75rem 1.25rem 1.5rem; }
.eyebrow { font-size: 0.78rem; font-weight: 700; letter-spacing: 0.1em; text-transform: uppercase; color: var(--muted-foreground); }

.board { display: grid; grid-template-columns: minmax(0, 1.5fr) minmax(23rem, 1fr); gap: 1rem 1.75rem; }

@media (max-width: 54rem) {
  main { max-width: 36rem; padding: 0.4rem 0.75rem 1.5rem; }
  .board { grid-template-columns: minmax(0, 1fr); gap: 0.75rem; }
}
