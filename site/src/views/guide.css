.guide { width: min(46rem, 94vw); max-width: none; }
header { display: flex; align-items: center; justify-content: space-between; }
h3 { margin: 0.9rem 0 0.2rem; color: var(--muted-foreground); font-size: 0.9rem; }
dl { display: block; margin: 0; }

dl > div {
  display: flex;
  flex-wrap: wrap;
  gap: 0.1rem 1rem;
  padding: 0.3rem 0;
  border-top: 1px solid var(--border);
}

dt { flex: 0 0 11.5rem; }
dd { flex: 1 1 18rem; margin: 0; }
code { background: var(--paper); color: var(--foreground); }
