.field {
  position: relative;
  aspect-ratio: 1;
  user-select: none;
  -webkit-user-select: none;
}

canvas {
  position: absolute;
  width: 100%;
  height: 100%;
  border-radius: 1.25rem;
  box-shadow: 0 0 0 1px #ffffff14;
}

/* The names lie over the canvas's own rim, which reaches a little way into the outer squares. */
.rim {
  position: absolute;
  display: grid;
  grid-auto-columns: minmax(0, 1fr);
  grid-auto-rows: minmax(0, 1fr);
  place-items: center;
  color: var(--faint);
  font: 600 clamp(9px, 1.6vmin, 13px) / 1 var(--font-sans);
  pointer-events: none;
}

/* A beam that leaves the field passes behind a name. */
.rim span {
  padding: 0 0.15em;
  border-radius: 0.3em;
  background: #372645;
}

.across {
  inset: 0 var(--rim) auto;
  grid-auto-flow: column;
  height: calc(var(--rim) * 1.35);
}

.down {
  inset: var(--rim) auto var(--rim) 0;
  width: calc(var(--rim) * 1.35);
}

.squares {
  position: absolute;
  inset: var(--rim);
  display: grid;
  grid-template: repeat(var(--side), 1fr) / repeat(var(--side), 1fr);
}

.square {
  position: relative;
  min-width: 0;
  min-height: 0;
  height: auto;
  padding: 0;
  border-radius: 22%;
  background: none;
  cursor: default;
  outline-offset: -2px;
  touch-action: manipulation;
  -webkit-tap-highlight-color: transparent;
}

.mirror {
  border-radius: 50%;
  cursor: pointer;
}

.spare {
  cursor: grab;
  touch-action: none;
}

.locked { cursor: not-allowed; }

/* A clue's marks have the top right and bottom left corners. */
.padlock {
  position: absolute;
  inset: 60% 0 0 60%;
  border-radius: 50%;
  background: var(--tint);
  box-shadow: 0 0 0 1.5px var(--ink);
  color: var(--ink);
  pointer-events: none;
}

.padlock :global(svg) {
  position: absolute;
  inset: 16%;
  width: 68%;
  height: 68%;
  stroke-width: 3;
}

.free { cursor: pointer; }

.free::after {
  content: "";
  position: absolute;
  inset: 19%;
  border: 2px dashed var(--brass);
  border-radius: 18%;
  background: #e0b2661a;
}

@media (hover: hover) {
  .free:hover::after { background: #e0b26655; }
  .mirror:not(.locked):hover { background: radial-gradient(closest-side, #ffffff26 80%, transparent); }
}
