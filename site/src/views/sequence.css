.outcome { margin: 0.1rem 0 0.5rem; color: var(--muted-foreground); }
.sequence { margin: 0 -0.5rem; padding: 0; list-style: none; }

li {
  display: grid;
  grid-template-columns: minmax(1.2rem, auto) 4.5rem 1fr auto;
  align-items: center;
  gap: 0.6rem;
  min-height: 2rem;
  margin: 0;
  padding: 0 0.5rem;
  border-radius: var(--radius);
}

li:hover, li:focus-within { background: var(--muted); }

input {
  min-height: 0;
  height: 1.7rem;
  padding-block: 0;
  text-align: right;
  font-variant-numeric: tabular-nums;
}

.revised strong, .revised input { color: var(--revision); font-weight: 700; }
.revised input { border-color: var(--revision); }
