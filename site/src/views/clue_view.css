.clue {
  display: flex;
  align-items: center;
  gap: 0.3rem;
  padding: 0.35rem 0.2rem 0.35rem 0.8rem;
  border: 1px solid var(--brass);
  border-radius: 0.8rem;
  background: linear-gradient(100deg, #3b2466, #5a2c66);
}

p {
  flex: 1;
  margin: 0;
}

button { flex: none; }
