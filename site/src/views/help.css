.help {
  width: 34rem;
  max-width: calc(100vw - 1rem);
}

h2 { outline: none; }
li { margin-bottom: 0.45rem; }
b { color: var(--lamp); }

.scale {
  display: grid;
  grid-template-columns: repeat(6, 1fr);
  gap: 0.25rem;
  text-align: center;
}

.scale div {
  display: block;
  padding: 0.4rem 0;
  border-radius: 0.5rem;
  background: var(--night);
}

dt { font-size: 0.7rem; }

dd {
  margin: 0;
  color: var(--lamp);
  font: 700 1.3rem var(--font-heading);
}
