@import "stet/look";

@palette { color: #3f4fb5; gray: cool }

:root {
  --font-heading: "Iowan Old Style", "Palatino Linotype", Palatino, Charter, Georgia, serif;
  --font-size: 14px;
  --night: #0d1330;
  --starlight: #ffd98a;
  --highlight: light-dark(#ffe7a8, #4a3f1c);
  --doubt: light-dark(#c2334d, #ff7d92);
  --revision: light-dark(#0a7480, #5fe0ee);
  --paper: light-dark(#fbf7ec, #1f2029);
}

h2 { margin: 0; font-size: 1.2rem; }

.masthead {
  display: flex;
  flex-wrap: wrap;
  align-items: center;
  gap: 0.25rem 1rem;
  padding: 0.55rem 1rem;
  background: var(--night);
  color: var(--foreground);
}

.masthead h1 { display: flex; align-items: center; gap: 0.5rem; margin: 0; font-size: 1.25rem; }
.masthead h1 svg { color: var(--starlight); }
.tagline { margin: 0; color: var(--muted-foreground); }

.results {
  display: grid;
  grid-template-columns: minmax(0, 1fr);
  gap: 1rem;
  padding: 1rem 1.25rem 2rem;
}

.side-by-side { display: grid; grid-template-rows: auto minmax(0, 1fr); height: 100dvh; }

.bench { display: flex; flex-wrap: wrap; gap: 1rem; }

.panel {
  min-width: 0;
  padding: 0.85rem 1rem;
  border: 1px solid var(--border);
  border-radius: 0.75rem;
  background: var(--card);
}

.inspector { flex: 3 1 26rem; }
.comparison-stars { flex: 1 1 16rem; }
