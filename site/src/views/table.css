#submission-title { scroll-margin-top: 1.25rem; }
.submission { display: grid; grid-template-columns: minmax(0, 1fr); gap: 0.75rem; }

.revision {
  padding: 0.5rem 0.5rem 0.5rem 1rem;
  border-left: 3px solid var(--revision);
  border-radius: var(--radius);
  background: var(--muted);
}

.flag { margin-right: 0.4em; color: var(--doubt); }
