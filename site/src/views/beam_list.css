.beams {
  /* The sizes of the letters' tiles, which a smaller window changes, here and in sideways.css. */
  --tile-width: 1.65rem;
  --tile-height: 1.65rem;
  --tile-font-size: 1.05rem;
  --above-tiles: 0rem;
  --below-tiles: 0.15rem;

  display: grid;
  gap: 0.4rem;
  margin: 0;
  padding: 0;
  list-style: none;
}

.beam {
  display: grid;
  grid-template-columns: auto minmax(0, 1fr);
  grid-auto-flow: column;
  align-items: center;
  gap: 0.7rem;
  padding: 0.45rem 0.5rem 0.35rem 0.7rem;
  border: 1px solid #ffffff14;
  border-radius: 0.8rem;
  background: var(--panel);
  transition: background 0.3s, border-color 0.3s;
}

.beam.accepted {
  border-color: var(--tint);
  background: color-mix(in srgb, var(--tint) 13%, var(--panel));
}

.sun {
  width: 1.7rem;
  border-radius: 50%;
  background: var(--tint);
  box-shadow: 0 0 0.9rem -0.1rem var(--tint);
  color: var(--ink);
  font: 700 0.95rem / 1.7rem var(--font-heading);
  text-align: center;
}

p { margin: 0; }

.spelling {
  --line: calc(var(--tile-height) + var(--below-tiles));

  min-height: var(--line);
  padding-top: var(--above-tiles);
  overflow-wrap: anywhere;
}

.spelling span {
  display: inline-block;
  width: var(--tile-width);
  margin: 0 0.15rem var(--below-tiles) 0;
  border-radius: 0.35rem;
  background: color-mix(in srgb, var(--tint) 18%, transparent);
  font: 700 var(--tile-font-size) / var(--tile-height) var(--font-heading);
  text-align: center;
  transition: background 0.3s, color 0.3s;
}

.spelling small { line-height: var(--line); }

/* The longest words, of seven or eight letters, stay on one line beside their padlocks. */
.beam:has(.lock) .spelling:has(> :nth-child(7)) span { max-width: calc(100% / 8 - 0.16rem); }

.accepted .spelling span {
  background: var(--tint);
  color: var(--ink);
}

.outcome {
  color: var(--faint);
  font-size: 0.8rem;
}

.accepted .outcome { color: var(--tint); }
.hint { font-size: 0.8rem; }

button, small { color: var(--faint); }

.shut :global(svg) {
  overflow: visible;
  border-radius: 50%;
  background: var(--tint);
  box-shadow: 0 0 0 0.3rem var(--tint);
  color: var(--ink);
}

/* In a narrow or upright window each beam takes one line, so that all show beneath the field. */
@media (max-width: 50rem), (orientation: portrait) {
  .beams {
    --tile-width: 1.3rem;
    --tile-font-size: 0.95rem;
    --above-tiles: 0.15rem;

    gap: 0.25rem;
  }

  .beam {
    gap: 0.5rem;
    padding: 0 0 0 0.4rem;
  }

  .beam div {
    display: flex;
    flex-wrap: wrap;
    align-items: center;
    justify-content: space-between;
  }

  .hint {
    width: 100%;
    padding-bottom: 0.2rem;
  }
}
