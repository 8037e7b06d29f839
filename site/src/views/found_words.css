.hunt {
  display: flex;
  align-items: center;
  gap: 0.5rem;
}

button { flex: 1; }

.medal {
  display: grid;
  flex: none;
  place-content: center;
  width: 2.25rem;
  height: 2.25rem;
  border-radius: 50%;
  background: radial-gradient(circle at 35% 30%, #fff3d6, var(--lamp) 45%, #f79a5e);
  box-shadow: 0 0 1rem #ffc84580;
  color: var(--ink);
  font-size: 1.2rem;
}

@media (prefers-reduced-motion: no-preference) {
  .medal { animation: awarded 1.2s; }
}

@keyframes awarded {
  from { scale: 0; rotate: -1turn; }
  50% { scale: 1.35; box-shadow: 0 0 2.5rem 0.8rem var(--lamp); }
}
