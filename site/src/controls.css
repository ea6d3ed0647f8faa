.controls { display: flex; flex-direction: column; gap: 0.9rem; }

hgroup p { margin: 0; }
.tally { display: flex; justify-content: space-between; }
hgroup .muted { margin-top: 0.2rem; font-size: 0.9rem; }
h2 { margin: 0; font-size: 1.4rem; line-height: 1.25; }
h2 strong { font-weight: inherit; white-space: nowrap; color: var(--primary-text); }

form { display: flex; flex-direction: row; gap: 0.5rem; margin: 0; }
form button { height: 3.25rem; padding-inline: 1.3rem; font-size: 1.1rem; font-weight: 700; white-space: nowrap; }
input { flex: 1; width: 0; height: 3.25rem; font-size: 1.5rem; font-weight: 800; letter-spacing: 0.14em; text-transform: uppercase; }
input::placeholder { font-size: 1.05rem; font-weight: 400; letter-spacing: 0; text-transform: none; }

/* It has room for four lines, so that the keys below stay put while they're tapped. */
.verdict {
  --edit-width: 1.3rem;
  display: flex;
  gap: 0.75rem;
  align-items: center;
  min-height: 5rem;
  padding: 0.4rem 0.8rem;
  font-size: 0.9rem;
  line-height: 1.3;
  background: color-mix(in srgb, var(--tone) 13%, transparent);
  border-radius: var(--radius);
  transition: background 150ms;
}
.verdict p { margin: 0; }
.verdict.waiting { --tone: var(--muted-foreground); color: var(--muted-foreground); }

.advice { min-height: 1.3em; margin: auto 0 -0.6rem; font-size: 0.9rem; font-weight: 600; line-height: 1.3; text-align: center; color: var(--primary-text); }
.advice p { margin: 0; }
.actions { display: flex; justify-content: space-between; }

@media (max-width: 54rem) {
  .controls { gap: 0.55rem; }
  h2 { font-size: 1.15rem; }
  hgroup .muted { font-size: 0.8rem; line-height: 1.3; }
  input, form button { height: 2.75rem; }
  .verdict { gap: 0.5rem; min-height: 4.6rem; padding: 0.2rem 0.6rem; font-size: 0.8rem; }
  .advice { margin-bottom: -0.3rem; }
  .actions button { padding-inline: 0.5rem; }
}

@media (prefers-reduced-motion: no-preference) {
  form.refused { animation: shake 300ms; }
}

@keyframes shake { 20%, 60% { translate: -6px; } 40%, 80% { translate: 6px; } }
