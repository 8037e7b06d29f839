.picker {
  width: 44rem;
  max-width: calc(100vw - 1rem);
}

section {
  display: grid;
  grid-template-columns: 8rem repeat(4, minmax(0, 1fr));
  gap: 0.4rem;
}

h3 {
  display: grid;
  align-content: center;
  margin: 0;
  font-size: 1rem;
}

small {
  color: var(--faint);
  font: 0.75rem var(--font-sans);
}

a {
  display: grid;
  align-content: space-between;
  padding: 0.55rem 0.2rem 0.35rem;
  border: 1px solid #ffffff1c;
  border-radius: 0.7rem;
  background: var(--night);
  color: inherit;
  text-align: center;
  text-decoration: none;
}

a:hover, a[aria-current] { border-color: var(--lamp); }
.complete { background: linear-gradient(#3b2466, #93435f); }

.stars {
  color: #4b3f6e;
  letter-spacing: 0.1em;
}

b { color: var(--lamp); }
.medal { margin-left: 0.15em; }

@media (max-width: 40rem) {
  section { grid-template-columns: repeat(4, minmax(0, 1fr)); }
  h3 { grid-column: 1 / -1; }
  a { font-size: 0.8rem; }
}
