.beams {
  display: grid;
  gap: 0.4rem;
  margin: 0;
  padding: 0;
  list-style: none;
}

.beam {
  display: grid;
  grid-template-columns: auto minmax(0, 1fr);
  grid-auto-flow: column;
  align-items: center;
  gap: 0.7rem;
  padding: 0.45rem 0.5rem 0.35rem 0.7rem;
  border: 1px solid #ffffff14;
  border-radius: 0.8rem;
  background: var(--panel);
  transition: background 0.3s, border-color 0.3s;
}

.beam.accepted {
  border-color: var(--tint);
  background: color-mix(in srgb, var(--tint) 13%, var(--panel));
}

.sun {
  width: 1.7rem;
  border-radius: 50%;
  background: var(--tint);
  box-shadow: 0 0 0.9rem -0.1rem var(--tint);
  color: var(--ink);
  font: 700 0.95rem / 1.7rem var(--font-heading);
  text-align: center;
}

p { margin: 0; }

.spelling {
  min-height: 1.8rem;
  overflow-wrap: anywhere;
}

.spelling span {
  display: inline-block;
  width: 1.65rem;
  margin: 0 0.15rem 0.15rem 0;
  border-radius: 0.35rem;
  background: color-mix(in srgb, var(--tint) 18%, transparent);
  font: 700 1.05rem / 1.65rem var(--font-heading);
  text-align: center;
  transition: background 0.3s, color 0.3s;
}

/* The longest words, of seven or eight letters, stay on one line beside their padlocks. */
.beam:has(.lock) .spelling:has(> :nth-child(7)) span { max-width: calc(100% / 8 - 0.16rem); }

.accepted .spelling span {
  background: var(--tint);
  color: var(--ink);
}

.outcome {
  color: var(--faint);
  font-size: 0.8rem;
}

.accepted .outcome { color: var(--tint); }

.spelling small { line-height: 1.8rem; }
.hint { font-size: 0.8rem; }

button, small { color: var(--faint); }

.shut :global(svg) {
  overflow: visible;
  border-radius: 50%;
  background: var(--tint);
  box-shadow: 0 0 0 0.3rem var(--tint);
  color: var(--ink);
}

/* On a phone each beam takes one line, so that all of them show beneath the field. */
@media (max-width: 50rem), (orientation: portrait) {
  .beams { gap: 0.25rem; }

  .beam {
    gap: 0.5rem;
    padding: 0 0 0 0.4rem;
  }

  .beam div {
    display: flex;
    flex-wrap: wrap;
    align-items: center;
    justify-content: space-between;
  }

  .spelling {
    min-height: 0;
    padding-top: 0.15rem;
  }

  .spelling span {
    width: 1.3rem;
    font-size: 0.95rem;
  }

  .hint {
    width: 100%;
    padding-bottom: 0.2rem;
  }
}

/* On a phone that's on its side, all four beams have to fit beside the field, hints and all. */
@media (orientation: landscape) and (max-height: 30rem), (min-width: 40rem) and (max-height: 550px) {
  .beams { gap: 0.2rem; }

  /* A hint goes below the rest, where it has the row's whole width. */
  .beam {
    grid-template:
      "sun spelling lock bulb"
      "sun outcome  lock bulb"
      "hint hint    hint hint" / auto minmax(0, 1fr) auto auto;
    gap: 0;
    padding: 0.15rem 0 0.1rem 0.4rem;
  }

  .beam div { display: contents; }
  .sun { grid-area: sun; margin-right: 0.4rem; }
  .spelling { grid-area: spelling; }
  .outcome { grid-area: outcome; }
  .hint { grid-area: hint; width: auto; margin-right: 0.3rem; }
  .bulb { grid-area: bulb; }

  .lock {
    grid-area: lock;
    width: 2.25rem;
    min-width: 0;
    margin-right: 0.4rem;
  }

  .beam:has(.hint) button {
    align-self: stretch;
    height: auto;
    min-height: 0;
  }

  .spelling {
    min-height: 1.4rem;
    padding: 0;
    line-height: 0;
  }

  .spelling span {
    width: 1.3rem;
    margin-bottom: 0;
    font-size: 0.95rem;
    line-height: 1.4rem;
  }

  .spelling small { line-height: 1.4rem; }

  /* A beam that's too long to be a word has its letters without their tiles. */
  .spelling:has(> :nth-child(10)) span {
    width: auto;
    margin: 0;
    background: none;
    font: 700 0.75rem / 0.8rem var(--font-sans);
  }

  .outcome, .hint {
    padding: 1px 0 0;
    font-size: 0.75rem;
    line-height: 1.15;
  }
}

/* On the smallest of them a hint can take three lines, so its row is set tighter. */
@media (orientation: landscape) and (max-width: 50rem) and (max-height: 27rem) {
  .beam:has(.hint) { padding-block: 1px; }
  .beam:has(.hint) .spelling { min-height: 1.1rem; }
  .beam:has(.hint) .spelling > * { line-height: 1.1rem; }
  .beam:has(.hint) .spelling:has(> :nth-child(10)) span { line-height: 0.7rem; }

  .beam:has(.hint) :is(.outcome, .hint) {
    padding: 0;
    font-size: 0.7rem;
    line-height: 0.75rem;
  }
}
