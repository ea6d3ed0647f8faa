/* It has a row of its own, so that Hint and Start over don't move when it comes and goes. */
.copy { align-self: center; margin-top: -0.4rem; }

.link-notice { outline: none; }
.link-notice > * { margin: 0 0 0.75rem; padding: 0.5rem 0.8rem; font-size: 0.9rem; font-weight: 600; background: var(--card); border: 1px solid var(--border); border-radius: var(--radius); }
.link-notice > .unusable { color: var(--warning); background: var(--warning-soft); border-color: transparent; }
.offer { display: flex; flex-wrap: wrap; gap: 0.5rem; align-items: center; }
.offer p { flex: 1 1 20rem; margin: 0; }
