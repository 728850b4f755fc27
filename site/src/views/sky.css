.sky {
  border-radius: 0.75rem;
  background: linear-gradient(#0b1029, #151d45);
  color: var(--foreground);
}

header {
  display: flex;
  flex-wrap: wrap;
  align-items: baseline;
  gap: 0.25rem 1.5rem;
  padding: 0.7rem 1rem 0.2rem;
}

.stars { display: flex; flex-wrap: wrap; gap: 0 1.25rem; }

.stars button {
  width: auto;
  border-bottom: 2px solid transparent;
  border-radius: 0;
  color: var(--muted-foreground);
  font: 600 1.3rem var(--font-heading);
}

.stars button:hover { color: var(--foreground); }

.stars button[aria-pressed="true"] {
  border-color: var(--starlight);
  background: none;
  color: var(--foreground);
}

.key {
  display: flex;
  flex-wrap: wrap;
  gap: 0 0.9rem;
  margin: 0 0 0 auto;
  padding: 0;
  color: var(--muted-foreground);
  font-size: 0.85rem;
  list-style: none;
}

.key li { margin: 0; }
.swatch { margin-right: 0.3em; }
.moved { color: var(--revision); }
.doubted { color: var(--doubt); }

.blank {
  display: grid;
  place-items: center;
  height: 18rem;
  margin: 0;
  padding: 2rem;
  color: var(--muted-foreground);
  text-align: center;
}
