.unsaved, .stalled { padding: 0.5rem 0.8rem; font-size: 0.9rem; font-weight: 600; color: var(--warning); background: var(--warning-soft); border-radius: var(--radius); }

/* A player who's waiting for a move may have scrolled down to the keys. */
.stalled { position: sticky; top: 0.4rem; z-index: 1; background: linear-gradient(var(--warning-soft) 0 0), var(--paper); }
