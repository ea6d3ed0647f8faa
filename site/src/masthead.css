header { display: flex; flex-wrap: wrap; gap: 0.4rem 1.25rem; align-items: center; margin-bottom: 0.9rem; }

/* Each word of the title stands a little higher than the last. */
h1 { margin: 0.5rem auto 0 0; font-size: 1.5rem; font-weight: 800; white-space: nowrap; }
h1 span { position: relative; top: -0.16em; }
h1 span + span { top: -0.32em; color: var(--primary-text); }

.courses { display: flex; gap: 0.25rem; margin: 0; padding: 0.25rem; background: color-mix(in srgb, currentcolor 8%, transparent); border: 0; border-radius: 14px; box-shadow: none; }
.courses :global([role="tab"]) { display: flex; flex: 1; flex-direction: column; gap: 0; height: auto; min-width: 6.4rem; margin: 0; padding: 0.25rem 0.6rem; line-height: 1.2; border: 0; border-radius: 11px; }
.courses :global([aria-selected="true"]) { background: var(--card); box-shadow: 0 1px 3px #0003; }
.courses small { font-size: 0.75rem; font-weight: 400; }
.courses .stars { color: light-dark(#b57d00, #ffcf33); }

.days, .tools { display: flex; align-items: center; }
.day { min-width: 7.5rem; padding-inline: 0.25rem; }

@media (max-width: 54rem) {
  header { gap: 0.25rem 0; margin-bottom: 0.6rem; }
  h1 { font-size: 1.05rem; }
  .courses { order: 1; width: 100%; }
  .courses :global([role="tab"]) { min-width: 0; }
  .day { min-width: 0; font-size: 0.85rem; }
}
