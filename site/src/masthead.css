header { display: flex; flex-wrap: wrap; gap: 0.4rem 0.6rem; align-items: center; margin-bottom: 0.9rem; }

/* Each word of the title stands a little higher than the last. */
h1 { margin: 0.5rem auto 0 0; font-size: clamp(1.2rem, 2.2vw, 1.5rem); font-weight: 800; white-space: nowrap; }
h1 span { position: relative; top: -0.16em; }
h1 span + span { top: -0.32em; color: var(--primary-text); }

.courses { display: flex; gap: 0.25rem; margin: 0; padding: 0.25rem; background: color-mix(in srgb, currentcolor 8%, transparent); border: 0; border-radius: 14px; box-shadow: none; }
.courses :global([role="tab"]) { display: flex; flex: 1; flex-direction: column; gap: 0; height: auto; min-width: 6.4rem; margin: 0; padding: 0.25rem 0.6rem; line-height: 1.2; border: 0; border-radius: 11px; }
.courses :global([aria-selected="true"]) { background: var(--card); box-shadow: 0 1px 3px #0003; }
.courses small { font-size: 0.75rem; font-weight: 400; }
.courses .stars { color: light-dark(#b57d00, #ffcf33); }

.days, .tools { display: flex; align-items: center; }

/* It's as wide for "Today" as for any date, so that the arrows stay put while they're tapped. */
.day { width: 7.5rem; padding-inline: 0; }

@media (max-width: 54rem) {
  header { gap: 0.25rem 0; margin-bottom: 0.6rem; }
  h1 { flex: 1; font-size: 1.05rem; }
  .courses { flex: 1 1 60%; order: 1; }
  .tools { order: 2; margin-left: 0.25rem; }
  .courses :global([role="tab"]) { flex: auto; min-width: 0; padding-inline: 0.2rem; font-size: 0.85rem; }
  .day { width: 6.5rem; font-size: 0.85rem; }
}
