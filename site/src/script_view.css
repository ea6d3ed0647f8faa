.script { display: inline-flex; gap: 3px; }

.edit {
  display: grid;
  grid-template-rows: 1.15rem 1.5rem;
  place-items: center;
  width: var(--edit-width, 1.55rem);
  line-height: 1;
  color: var(--tile-ink);
  background: var(--fate);
  border-radius: 6px;
}

.before { font-size: 0.75rem; opacity: 0.75; }
.after { font-size: 1.05rem; font-weight: 800; }
.swapped .before, .dropped .before { text-decoration: line-through; }
.added .before::before { content: "+"; }
.dropped .after::before { content: "–"; }

.legend { display: flex; flex-wrap: wrap; gap: 0.25rem 1rem; margin: 0; padding: 0; list-style: none; font-size: 0.85rem; }
.legend li { display: flex; gap: 0.35rem; align-items: center; margin: 0; color: var(--muted-foreground); }
.legend li::before { content: ""; width: 0.8rem; height: 0.8rem; background: var(--fate); border-radius: 3px; }
