.frog { filter: drop-shadow(0 1px 1px #0006); }
.skin { fill: #9be052; }
.haunch { fill: #78c43c; }
.belly { fill: #f3f9cf; }
.limb { fill: none; stroke: #78c43c; stroke-width: 6; stroke-linecap: round; stroke-linejoin: round; }
.arm { stroke-width: 5; }
.pupil { fill: #1c2a1e; }
.cheek { fill: #ff9d8a; opacity: 0.75; }
.mouth { fill: none; stroke: #24451c; stroke-width: 2; stroke-linecap: round; stroke-linejoin: round; }
.mouth.open { fill: #a8323e; }
.eye { transform-origin: 0 -46px; }

@media (prefers-reduced-motion: no-preference) {
  .eye { animation: blink 5s infinite; }
  .calm { animation: breathe 1.6s ease-in-out infinite alternate; }
  .glad { animation: cheer 450ms ease-out 8 alternate; }
}

@keyframes blink { 94%, 100% { scale: 1 1; } 97% { scale: 1 0.1; } }
@keyframes breathe { to { scale: 1.02 0.97; } }
@keyframes cheer { to { translate: 0 -22px; } }
