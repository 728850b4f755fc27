header {
  display: flex;
  flex-wrap: wrap;
  align-items: center;
  justify-content: space-between;
  gap: 0.25rem 0.6rem;
}

select { width: auto; max-width: 100%; min-height: 0; height: 1.9rem; padding-block: 0; }
.outcome { margin: 0.1rem 0 0.5rem; color: var(--muted-foreground); }
.sequence { margin: 0 -0.5rem; padding: 0; list-style: none; }

li {
  display: grid;
  grid-template-columns: minmax(1.2rem, auto) 4.5rem 1fr auto;
  align-items: center;
  gap: 0 0.6rem;
  grid-template-rows: minmax(2rem, auto);
  margin: 0;
  padding: 0 0.5rem;
  border-radius: var(--radius);
}

li:hover, li:focus-within { background: var(--muted); }

input {
  min-height: 0;
  height: 1.7rem;
  padding-block: 0;
  text-align: right;
  font-variant-numeric: tabular-nums;
}

.same-as {
  grid-column: 2 / -1;
  padding-bottom: 0.2rem;
  color: var(--muted-foreground);
  font-size: 0.85rem;
  overflow-wrap: anywhere;
}

.revised strong, .revised input { color: var(--revision); font-weight: 700; }
.revised input { border-color: var(--revision); }
