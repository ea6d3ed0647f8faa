/* It has room for the longest report, so that the word field and the keys stay put when one comes. */
.lookout {
  display: grid;
  align-content: center;
  min-height: 4.9rem;
  padding: 0.2rem 0.7rem;
  font-size: 0.85rem;
  line-height: 1.25;
  background: var(--card);
  border: 2px solid var(--border);
  border-radius: var(--radius);
}
.lookout p { margin: 0; }
.headline { display: flex; gap: 0.4rem; align-items: center; font-size: 1rem; font-weight: 700; }
.headline :global(svg) { flex: none; }

.looking, .unsure { color: var(--muted-foreground); background: none; border-style: dotted; }
.par .headline { color: var(--primary-text); }
.home { border: 2px dashed #e08a00; }

/* It's the only report that's light on dark, and the only one with stripes. */
.dead_end {
  padding-left: 1.9rem;
  color: white;
  background: repeating-linear-gradient(-45deg, white 0 6px, #1b0503 6px 12px) 0 0 / 1.2rem 100% no-repeat, #a3150f;
  border-color: light-dark(#1b0503, white);
}

.switch { padding-inline: 0.5rem; }

@media (max-width: 54rem) {
  .lookout { min-height: 4.6rem; font-size: 0.78rem; line-height: 1.2; }
  .headline { font-size: 0.88rem; }
}

@media (forced-colors: active) {
  .dead_end { border: 6px double; }
}
