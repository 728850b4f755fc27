.checks {
  max-height: 16rem;
  margin: 0.3rem -0.5rem 0;
  padding: 0;
  overflow: auto;
  list-style: none;
}

.checks li { margin: 0; }

.checks button {
  display: grid;
  justify-content: start;
  gap: 0;
  width: 100%;
  padding: 0.3rem 0.5rem;
  border-radius: var(--radius);
  text-align: start;
}

.checks button:hover { background: var(--secondary); }
.checks strong { color: var(--doubt); }

.primer {
  display: flex;
  flex-wrap: wrap;
  align-items: center;
  gap: 0.25rem 1rem;
  margin-bottom: 0.6rem;
  padding-bottom: 0.6rem;
  border-bottom: 1px solid var(--border);
}

.primer small { flex: 1 1 10rem; }
