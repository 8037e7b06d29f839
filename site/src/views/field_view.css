.field {
  position: relative;
  aspect-ratio: 1;
  user-select: none;
  -webkit-user-select: none;
}

canvas {
  position: absolute;
  width: 100%;
  height: 100%;
  border-radius: 1.25rem;
  box-shadow: 0 0 0 1px #ffffff14;
}

.squares {
  position: absolute;
  display: grid;
  grid-template: repeat(var(--side), 1fr) / repeat(var(--side), 1fr);
}

.square {
  position: relative;
  min-width: 0;
  min-height: 0;
  height: auto;
  padding: 0;
  border-radius: 22%;
  background: none;
  cursor: default;
  outline-offset: -2px;
  touch-action: manipulation;
  -webkit-tap-highlight-color: transparent;
}

.mirror {
  border-radius: 50%;
  cursor: pointer;
}

.spare {
  cursor: grab;
  touch-action: none;
}

.locked { cursor: not-allowed; }

/* A clue's marks have the top right and bottom left corners. */
.padlock {
  position: absolute;
  inset: 60% 0 0 60%;
  border-radius: 50%;
  background: var(--tint);
  box-shadow: 0 0 0 1.5px var(--ink);
  color: var(--ink);
  pointer-events: none;
}

.padlock :global(svg) {
  position: absolute;
  inset: 16%;
  width: 68%;
  height: 68%;
  stroke-width: 3;
}

.free { cursor: pointer; }

.free::after {
  content: "";
  position: absolute;
  inset: 19%;
  border: 2px dashed var(--brass);
  border-radius: 18%;
  background: #e0b2661a;
}

@media (hover: hover) {
  .free:hover::after { background: #e0b26655; }
  .mirror:not(.locked):hover { background: radial-gradient(closest-side, #ffffff26 80%, transparent); }
}
