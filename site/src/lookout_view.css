/* It has room for the longest report, so that the word field and the keys stay put when one comes. */
.lookout {
  display: grid;
  grid-template-columns: 1fr auto;
  gap: 0.1rem 0.4rem;
  align-content: center;
  align-items: center;
  min-height: 5.1rem;
  padding: 0.2rem 0.7rem;
  font-size: 0.85rem;
  line-height: 1.2;
  background: var(--card);
  border: 2px solid var(--border);
  border-radius: var(--radius);
}
.lookout p { margin: 0; }
.report { display: grid; grid-area: 1 / 1 / 3 / 3; grid-template: subgrid / subgrid; align-items: center; }
.headline { display: flex; grid-column: 1 / -1; gap: 0.4rem; align-items: center; font-size: 1rem; font-weight: 700; }
.headline :global(svg) { flex: none; }
.undo-promise { grid-column: 1 / -1; font-weight: 600; color: var(--primary-text); }

.lookout :global(button) { grid-area: 2 / 2; padding-inline: 0.55rem; font-size: inherit; font-weight: 700; color: var(--tile-ink); background: var(--tile); border: 1px solid var(--tile-edge); }
.lookout :global(button svg) { display: none; }

.looking, .unsure { color: var(--muted-foreground); background: none; border-style: dotted; }
.par .headline { color: var(--primary-text); }
.home { border: 2px dashed #e08a00; }

/* It's the only report that's light on dark, and the only one with stripes. */
.dead_end {
  padding-left: 1.9rem;
  color: white;
  background: repeating-linear-gradient(-45deg, white 0 6px, #1b0503 6px 12px) 0 0 / 1.2rem 100% no-repeat, #a3150f;
  border-color: light-dark(#1b0503, white);
}

.switch { padding-inline: 0.5rem; }

@media (max-width: 54rem) {
  .lookout { min-height: 4.7rem; font-size: 0.78rem; }
  .headline { font-size: 0.88rem; }
}

@media (forced-colors: active) {
  .dead_end { border: 6px double; }
}
