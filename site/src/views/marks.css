text { fill: #a3add1; dominant-baseline: middle; font-variant-numeric: tabular-nums; }
.axes line { stroke: #ffffff0f; }
.magnitude-tick { text-anchor: end; }
.date-tick { text-anchor: middle; }

.level path { stroke: #ffffff26; stroke-dasharray: 2 4; }
.level text { font-weight: 700; }
.level.revised path { stroke: var(--revision); opacity: 0.7; }
.level.revised text { fill: var(--revision); }

.mark { fill: none; }
.dimmed { opacity: 0.18; }
.trail, .former { stroke: var(--revision); }
.trail { stroke-opacity: 0.6; }
.dot { stroke: currentColor; stroke-width: 6; stroke-linecap: round; }
.limit { stroke: currentColor; stroke-width: 1.25; stroke-linejoin: round; }
.cross { stroke: #a3add1; stroke-width: 1.5; }
.doubt { stroke: var(--doubt); stroke-width: 1.5; }

.reticle, .halo { fill: none; stroke: white; stroke-width: 1.5; }

.callout {
  fill: white;
  stroke: var(--night);
  stroke-width: 5;
  stroke-linejoin: round;
  paint-order: stroke;
  font-size: 12px;
}

.callout.on-right { text-anchor: end; }
