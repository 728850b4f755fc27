.drawing {
  display: block;
  width: 100%;
  font-size: 11px;
  cursor: crosshair;
  touch-action: pan-y;
  user-select: none;
}

.drawing.over-point { cursor: pointer; }
.drawing:focus:not(:focus-visible) { outline: 0; }
.band { fill: #ffffff1c; stroke: #ffffff66; }

footer {
  display: flex;
  align-items: center;
  justify-content: end;
  gap: 0.25rem;
  padding: 0 0.5rem 0.4rem 1rem;
}

footer small { margin-right: auto; color: var(--muted-foreground); }
footer button { flex: none; }
