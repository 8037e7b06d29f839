.tray {
  display: flex;
  align-items: center;
  gap: 0.6rem;
}

p {
  display: grid;
  margin: 0 0 0 0.2rem;
}

small { color: var(--faint); }

.pane {
  display: grid;
  flex: none;
  place-content: center;
  width: 3rem;
  height: 3rem;
  padding: 0;
  border: 3px solid var(--brass);
  border-radius: 0.5rem;
  background: linear-gradient(135deg, #5b6190 32%, #434770 32%);
  color: white;
  font: 700 1.6rem / 1 var(--font-heading);
  cursor: grab;
  touch-action: none;
  user-select: none;
  -webkit-user-select: none;
}

.away {
  border-style: dashed;
  background: none;
  opacity: 0.5;
}

.pane[aria-pressed="true"], .dragged {
  box-shadow: 0 0 1.2rem var(--lamp);
  rotate: -6deg;
  scale: 1.1;
}

.dragged {
  position: fixed;
  z-index: 10;
  translate: -50% -50%;
  pointer-events: none;
}
