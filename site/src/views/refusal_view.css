.refusal { position: absolute; }

.refusal :global(.floating-panel) {
  min-width: 0;
  padding: 0;
  border: 0;
  background: none;
  animation: said 0.2s;
  pointer-events: none;
}

/* It only fades in, since sliding would take it over the squares. */
@keyframes said {
  from { opacity: 0.3; }
}

/* Below the field, it leaves 6rem for a beam's padlock and bulb. */
.refusal p {
  --line: 1.375rem;

  max-width: calc(var(--anchor-width) - 6rem);
  margin: 0;
  padding: 0 0.6rem;
  border-radius: 0.5rem;
  background: var(--lamp);
  box-shadow: var(--shadow-md);
  color: var(--ink);
  font: 600 min(0.9rem, var(--line)) / var(--line) var(--font-sans);
}

/* If the window only just holds the field, it shrinks to the room above or below the squares.

   The query picks the windows that are high enough for the field. In style.css's single column,
   that's 1rem narrower than the window and at most 36rem, so any window 36rem high holds it. A
   lower one does if it's at most 1rem wider than it's high. That's 31 by 30 at a height of 30rem,
   below which sideways.css takes over. */
@media (max-aspect-ratio: 31 / 30), (min-height: 36rem) {
  .refusal p { --line: clamp(0.5rem, (100dvh - var(--anchor-width, 0px)) / 2 - 3px, 1.375rem); }
}
