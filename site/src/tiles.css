.resting { --fate: var(--tile); }
text { font-weight: 800; text-anchor: middle; }
rect { transition: fill 300ms; }
.face { fill: var(--fate); }
.edge { fill: color-mix(in srgb, var(--fate) 70%, #4a3b12); }
.letter { font-size: 36px; fill: var(--tile-ink); }
circle.was { fill: var(--tile-ink); stroke: var(--fate); stroke-width: 1.5; }
text.was { font-size: 15px; fill: white; text-decoration: line-through; }
.caption { font-size: 16px; font-weight: 600; fill: var(--fate); }
.caption.crowded { font-size: 13px; }
