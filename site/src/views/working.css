header { display: flex; align-items: center; justify-content: space-between; }
h2 { font-size: 1.5rem; }
h2 small { color: var(--muted-foreground); font-size: 1rem; font-weight: 400; }
p { margin: 0; }
.verdict { color: var(--muted-foreground); }

.doubt-text {
  display: flex;
  align-items: center;
  gap: 0.4rem;
  margin-top: 0.25rem;
  color: var(--doubt);
}

article {
  --gap: 0.25rem 0.6rem;
  display: grid;
  gap: 0.3rem;
  margin-top: 0.6rem;
  padding-top: 0.6rem;
  border-top: 1px solid var(--border);
}

code { background: var(--paper); font-size: 1rem; }

.time-steps {
  display: flex;
  flex-wrap: wrap;
  gap: 0 0.4em;
  margin: 0;
  padding: 0;
  list-style: none;
}

.time-steps li { margin: 0; }
.time-steps li + li::before { margin-right: 0.4em; color: var(--muted-foreground); content: "→"; }
.arithmetic { font-variant-numeric: tabular-nums; }
