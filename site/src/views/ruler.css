.ruler { flex: none; width: 220px; max-width: 100%; font-size: 11px; }
path { stroke: var(--input); }
circle { fill: currentColor; }
.label { font-weight: 700; }
.variable { color: var(--primary-text); font-weight: 700; }

/* Where V is close to a comparison star, its text covers that star's. */
text {
  fill: currentColor;
  stroke: var(--card);
  stroke-width: 6;
  paint-order: stroke;
  text-anchor: middle;
}
