.tray {
  display: flex;
  align-items: center;
  gap: 0.6rem;
}

p {
  display: grid;
  margin: 0 0 0 0.2rem;
}

small { color: var(--faint); }

.pane {
  display: grid;
  flex: none;
  place-content: center;
  width: 3rem;
  height: 3rem;
  padding: 0;
  border: 3px solid var(--brass);
  border-radius: 0.5rem;
  background: linear-gradient(135deg, #5b6190 32%, #434770 32%);
  color: white;
  font: 700 1.6rem / 1 var(--font-heading);
  cursor: grab;
  touch-action: none;
  user-select: none;
  -webkit-user-select: none;
}

.away {
  border-style: dashed;
  background: none;
  opacity: 0.5;
}

.pane[aria-pressed="true"], .dragged {
  box-shadow: 0 0 1.2rem var(--lamp);
  rotate: -6deg;
  scale: 1.1;
}

.dragged {
  position: fixed;
  z-index: 10;
  translate: -50% -50%;
  pointer-events: none;
}

@media (orientation: landscape) and (max-height: 30rem), (min-width: 40rem) and (max-height: 550px) {
  .tray { display: contents; }

  /* The margin leaves room for a held spare to tilt. */
  .tray .pane {
    grid-row: 1 / 3;
    width: 2.75rem;
    height: 2.75rem;
    margin: 0.15rem 0.15rem 0.1rem 0;
  }

  p { grid-column: 1 / -1; }
}
