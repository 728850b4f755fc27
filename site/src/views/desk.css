.desk {
  display: grid;
  grid-template: auto minmax(0, 1fr) / minmax(0, 1fr);
  height: 100%;
  background: var(--paper);
}

:global(.results) .desk {
  height: 70dvh;
  overflow: hidden;
  border: 1px solid var(--border);
  border-radius: 0.75rem;
}

.desk :global([role="tablist"]) { margin: 0; padding-inline: 1rem; }

.sheet {
  display: grid;
  grid-template: minmax(0, 1fr) auto / minmax(0, 1fr);
  margin: 0;
  padding: 0;
}

/* The editor fills the pane, like a page of the notebook. */
.desk :global(.viewer-frame) {
  height: 100%;
  border: 0;
  border-radius: 0;
  background: none;
  outline: 0;
}

.desk :global(.code-field) { --code-min-height: 100%; --code-max-height: 100%; height: 100%; }

.desk :global(textarea::placeholder) {
  color: var(--muted-foreground);
  -webkit-text-fill-color: currentColor;
}

.problems {
  max-height: 11rem;
  margin: 0;
  padding: 0.25rem 0;
  overflow: auto;
  border-top: 1px solid var(--border);
  background: var(--destructive-soft);
  list-style: none;
}

.problems li { margin: 0; }

.problems button {
  display: flex;
  align-items: start;
  justify-content: start;
  gap: 0.5rem;
  width: 100%;
  padding: 0.35rem 1rem;
  text-align: start;
}

.problems :global(svg) { flex: none; margin-top: 0.2em; color: var(--destructive); }

/* A band lies under the chosen line. */
.sheet :global(.code-layers > code) {
  background: linear-gradient(var(--highlight) 0 0) 0 calc((var(--chosen-line) - 1) * 1lh) / 100% 1lh no-repeat;
  background-origin: content-box;
}
