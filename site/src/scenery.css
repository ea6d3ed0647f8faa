.hop {
  --zenith: #4ba3dd; --horizon: #c4ebf2; --shallows: #3fa7b5; --deeps: #15607a;
  --far: #97cfb0; --near: #5fae84; --sun: #fff6c4; --cloud: #ffffffb0; --sun-at: 566px 50px;
}

.vault {
  --zenith: #4a3f8f; --horizon: #ffab76; --shallows: #a5628c; --deeps: #372d68;
  --far: #b06a8b; --near: #6e4679; --sun: #ffe2a1; --cloud: #ffd3c255; --sun-at: 372px 226px;
}

.moonshot {
  --zenith: #0a1033; --horizon: #2d4a86; --shallows: #1f4473; --deeps: #0a1834;
  --far: #203868; --near: #162a52; --sun: #f2f0dc; --cloud: #b9c8ff1c; --sun-at: 566px 50px;
}

stop { transition: stop-color 600ms; }
.zenith { stop-color: var(--zenith); }
.horizon { stop-color: var(--horizon); }
.shallows { stop-color: var(--shallows); }
.deeps { stop-color: var(--deeps); }

.sun { fill: var(--sun); translate: var(--sun-at); }
.halo { opacity: 0.13; }
.star { fill: white; opacity: 0.7; }
.cloud { fill: var(--cloud); }
.far-hills { fill: var(--far); transition: fill 600ms; }
.near-hills { fill: var(--near); transition: fill 600ms; }
.glints { stroke: #ffffff2e; stroke-width: 3; stroke-linecap: round; }
.reeds { fill: none; stroke: #0f3d33; stroke-width: 3.5; stroke-linecap: round; }
.heads { stroke: #4b2e22; stroke-width: 8; }

@media (prefers-reduced-motion: no-preference) {
  .sun { transition: translate 900ms, fill 600ms; }
  .cloud { animation: drift 40s ease-in-out infinite alternate; }
  .star:nth-child(3n) { animation: twinkle 2.5s ease-in-out infinite alternate; }
}

@keyframes drift { to { translate: 70px; } }
@keyframes twinkle { to { opacity: 0.15; } }
