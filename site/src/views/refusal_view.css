.refusal { position: absolute; }

.refusal :global(.floating-panel) {
  min-width: 0;
  padding: 0;
  border: 0;
  background: none;
  animation: said 0.2s;
  pointer-events: none;
}

/* It only fades in, since sliding would take it over the squares. */
@keyframes said {
  from { opacity: 0.3; }
}

/* Below the field, it stops short of the padlocks. */
.toast {
  --line: 1.375rem;

  width: auto;
  max-width: calc(var(--anchor-width) - 6rem);
  margin: 0;
  padding: 0 0.6rem;
  border: 0;
  border-radius: 0.5rem;
  background: var(--lamp);
  color: var(--ink);
  font: 600 min(0.9rem, var(--line)) / var(--line) var(--font-sans);
  animation: none;
  pointer-events: none;
}

/* If the window only just holds the field, it shrinks to the room that the squares leave. */
@media (max-aspect-ratio: 31 / 30), (min-height: 36rem) {
  .toast { --line: clamp(0.5rem, (100dvh - var(--anchor-width, 0px)) / 2 - 3px, 1.375rem); }
}

/* Beside the field it stops short of the spares too. */
@media (orientation: landscape) and (max-height: 30rem), (min-width: 40rem) and (max-height: 550px) {
  .toast { max-width: 11.5rem; }
}
