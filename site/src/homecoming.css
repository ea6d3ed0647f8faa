.homecoming { display: flex; flex-direction: column; gap: 1.25rem; justify-content: center; min-height: 20rem; }
h2 { margin: 0; font-size: 2.1rem; font-weight: 800; text-align: center; outline: none; }

.awards { display: grid; gap: 0.5rem; margin: 0; padding: 0; list-style: none; }
.awards li { display: flex; gap: 0.8rem; align-items: center; margin: 0; padding: 0.7rem 1rem; color: var(--muted-foreground); border: 1px dashed; border-radius: var(--radius); }
.awards .earned { color: inherit; background: var(--card); border: 1px solid var(--border); }
.star { display: flex; }
.star :global(svg) { width: 2rem; height: 2rem; stroke-width: 1.5; }
.earned .star :global(svg) { fill: #ffcf33; stroke: #d69a12; }

.choices { display: grid; grid-template-columns: 1fr 1fr; gap: 0.5rem; }
.choices :global(button:not(.primary)) { height: 2.6rem; background: var(--card); border: 1px solid var(--border); }
.choices .back { grid-column: 1 / -1; }
.choices .primary { grid-column: 1 / -1; height: 3.25rem; font-size: 1.1rem; font-weight: 700; }

details { font-size: 0.9rem; }
.par-route { margin: 0.4rem 0 0; font-weight: 700; }

@media (prefers-reduced-motion: no-preference) {
  .earned .star { animation: pop 450ms 150ms cubic-bezier(0.3, 1.8, 0.5, 1) backwards; }
  .earned:nth-child(2) .star { animation-delay: 400ms; }
  .earned:nth-child(3) .star { animation-delay: 650ms; }
}

@keyframes pop { from { scale: 0; rotate: -120deg; } }
