.pond { display: block; width: 100%; border-radius: 18px; box-shadow: 0 6px 24px #0003; user-select: none; scroll-margin: 0.5rem; }
text { fill: white; font-weight: 800; text-anchor: middle; }

.level line { stroke: #ffffff30; stroke-width: 1; }
.level circle { fill: #0b2a4540; }
.level text { font-size: 15px; }
.level.next line { stroke: #ffffffb0; }
.level.next circle { fill: #ffe066; }
.level.next text { fill: var(--tile-ink); }

.trail, .ahead, .aim { fill: none; stroke-linecap: round; }
.trail { stroke: #fff3b8; stroke-width: 4; }
.ahead { stroke: #ffffffb0; stroke-width: 2.5; stroke-dasharray: 0 9; }
.aim { stroke: color-mix(in srgb, var(--tone) 85%, white); stroke-width: 5; stroke-dasharray: 8 10; filter: drop-shadow(0 0 1.5px white); }

.glow { fill: #fff3a0; opacity: 0.25; }
.next .glow { opacity: 0.55; }
.wings { fill: #ffffffd8; }
.lamp, .spark { fill: #ffd92e; }
.spark { stroke: #fffbe0; stroke-width: 1.5; stroke-linejoin: round; }
.head { fill: #3a2f2a; }

.ripple { fill: none; stroke: white; stroke-width: 2; }
.wake { fill: #ffffff22; }
.leaf { fill: #2f8f4e; stroke: #7fd184; stroke-width: 2; stroke-linejoin: round; }
.lotus { fill: #ffc2dc; stroke: #ee7fb0; stroke-width: 1; }
.word { font-size: 20px; paint-order: stroke; stroke: #0b2a4555; stroke-width: 4; stroke-linejoin: round; }
.word.long { font-size: 17px; }
.home { font-size: 14px; font-weight: 600; fill: #ffe1ee; }
.empty-pad .leaf, .empty-pad .word { opacity: 0.65; }

@media (prefers-reduced-motion: no-preference) {
  .aim { animation: march 700ms linear 6; }
  .next .hover { animation: hover 900ms ease-in-out infinite alternate; }
  .spark { animation: burst 500ms ease-out; }
}

@keyframes march { to { stroke-dashoffset: -18; } }
@keyframes hover { from { translate: 0 2px; } to { translate: 0 -3px; scale: 1.15; } }
@keyframes burst { from { scale: 3; rotate: -90deg; opacity: 0.3; } }
