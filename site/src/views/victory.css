.victory {
  display: flex;
  align-items: center;
  justify-content: space-between;
  gap: 0.5rem;
  padding: 0.6rem 0.6rem 0.6rem 0.9rem;
  border-radius: 0.8rem;
  background: linear-gradient(100deg, #693371, #b04a62);
  box-shadow: 0 0 2rem #f79a5e50;
}

strong { font: 700 1.05rem var(--font-heading); }

.primary { flex: none; }

@media (prefers-reduced-motion: no-preference) {
  .victory { animation: appear 0.5s; }
}

@keyframes appear {
  from { opacity: 0; scale: 0.9; }
}
