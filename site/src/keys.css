.keys { display: flex; flex-wrap: wrap; gap: 0.5rem 0.35rem; }
.keys p { width: 100%; margin: 0 0 -0.15rem; }
.keys small { margin-left: 0.4rem; font-size: 0.85rem; font-weight: 400; letter-spacing: 0; text-transform: none; }

.key {
  position: relative;
  display: grid;
  place-items: center;
  width: 2.5rem;
  height: 2.5rem;
  padding: 0;
  font-size: 1.2rem;
  font-weight: 800;
  color: var(--tile-ink);
  background: var(--tile);
  border: 1px solid var(--tile-edge);
  border-radius: 9px;
  box-shadow: 0 3px 0 var(--tile-edge);
  opacity: 1;
  touch-action: manipulation;
  transition: translate 120ms, background 120ms;
}

.key:enabled:active { translate: 0 2px; box-shadow: 0 1px 0 var(--tile-edge); }
.erase { width: 3.25rem; margin-left: auto; }
.key:disabled:not(.due, .spent) { opacity: 0.55; }
.key.due { --tile-edge: #d69a12; background: #ffd166; translate: 0 -3px; }
.key.spent { color: var(--muted-foreground); background: none; border: 1px dashed; box-shadow: none; opacity: 0.45; }

.copies {
  position: absolute;
  top: -0.35rem;
  right: -0.25rem;
  width: 1.05rem;
  font-size: 0.7rem;
  line-height: 1.05rem;
  text-align: center;
  color: white;
  background: #1f6b52;
  border-radius: 50%;
}

@media (max-width: 54rem) {
  .keys { gap: 0.45rem 0.28rem; }
  .key:not(.erase) { width: 2.25rem; }
}
