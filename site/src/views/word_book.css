.book {
  width: 46rem;
  max-width: calc(100vw - 1rem);
}

header {
  display: flex;
  align-items: start;
  justify-content: space-between;
  gap: 0.5rem;
}

p {
  margin: 0;
  color: var(--faint);
}

h3 { font-size: 1rem; }

ol {
  display: grid;
  grid-template-columns: repeat(auto-fill, minmax(13rem, 1fr));
  gap: 0.4rem;
  padding: 0;
  list-style: none;
}

li {
  display: flex;
  align-items: center;
  justify-content: space-between;
  min-height: 3.4rem;
  margin: 0;
  padding: 0.3rem 0.3rem 0.3rem 0.7rem;
  border: 1px solid #ffffff1c;
  border-radius: 0.7rem;
  background: var(--night);
}

li div {
  display: flex;
  flex-wrap: wrap;
  gap: 0.15rem 0.25rem;
}

.word {
  width: 100%;
  color: #8f84ad;
  font: 700 1.1rem / 1.3 var(--font-heading);
  letter-spacing: 0.12em;
}

.blanks {
  color: var(--faint);
  letter-spacing: 0.35em;
}

.found { border-color: #ffd67866; }
.found .word { color: var(--lamp); }

.tag {
  padding: 0 0.35rem;
  border-radius: 0.35rem;
  background: #ffffff14;
  color: var(--faint);
  font-size: 0.72rem;
}

.with-help {
  background: #ffd67826;
  color: var(--lamp);
}
