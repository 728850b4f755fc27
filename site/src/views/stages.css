.stages {
  display: flex;
  flex-wrap: wrap;
  gap: 0.5rem 0;
  margin: 0;
  padding: 0;
  list-style: none;
  counter-reset: stage;
}

li {
  position: relative;
  flex: 1 1 10.5rem;
  margin: 0;
  padding-left: 2.1rem;
  counter-increment: stage;
}

li::before {
  position: absolute;
  top: 0.55rem;
  left: 0;
  width: 1.6rem;
  border-radius: 50%;
  background: var(--selected);
  color: var(--primary-text);
  font-weight: 700;
  line-height: 1.6rem;
  text-align: center;
  content: counter(stage);
}

p { margin: 0; }

@media (width < 30rem) {
  li { padding-left: 0; }
  li::before { content: none; }
}

small { display: block; color: var(--muted-foreground); line-height: 1.5rem; }

input {
  display: inline;
  width: 2.6rem;
  height: 1.4rem;
  min-height: 0;
  padding: 0;
  font-size: inherit;
  text-align: center;
}
