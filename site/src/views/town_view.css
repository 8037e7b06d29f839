canvas {
  position: absolute;
  inset: 0;
  width: 100%;
  height: 100%;
}

.score {
  display: grid;
  gap: 0.35rem;
}

.tally {
  margin: 0;
  font-weight: 600;
}

.meter {
  height: 0.45rem;
  border-radius: 1rem;
  background: #ffffff18;
}

.meter div {
  height: 100%;
  border-radius: inherit;
  background: linear-gradient(90deg, #f79a5e, var(--lamp));
  box-shadow: 0 0 0.7rem #ffc84580;
}

.goals {
  display: flex;
  flex-wrap: wrap;
  justify-content: space-between;
  margin: 0;
  padding: 0;
  color: var(--faint);
  font-size: 0.85rem;
}

.goals li {
  display: flex;
  align-items: center;
  gap: 0.3rem;
  margin: 0;
}

.met { color: var(--lamp); }
.met :global(svg) { fill: currentColor; }

@media (prefers-reduced-motion: no-preference) {
  .meter div { transition: width 0.6s; }
  .met :global(svg) { animation: earned 0.6s; }
}

@keyframes earned {
  40% { transform: scale(1.8) rotate(36deg); }
}
