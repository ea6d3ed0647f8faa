.logbook { display: grid; grid-column: 1 / -1; gap: 0.6rem; justify-items: center; }

ol { display: flex; flex-wrap: wrap; gap: 0.6rem; width: 100%; margin: 0; padding: 0; list-style: none; }

li {
  display: flex;
  flex: 1 1 9rem;
  flex-direction: column;
  gap: 0.2rem;
  align-items: center;
  justify-content: center;
  min-width: min-content;
  min-height: 6.6rem;
  margin: 0;
  padding: 0.5rem;
  text-align: center;
  border: 1px solid var(--border);
  border-radius: var(--radius);
}

b { font-size: 0.9rem; white-space: nowrap; }
small { font-size: 0.75rem; white-space: nowrap; color: var(--muted-foreground); }
.made { background: var(--card); }
.ahead { color: var(--muted-foreground); border: 1px dashed color-mix(in srgb, currentcolor 40%, transparent); }
