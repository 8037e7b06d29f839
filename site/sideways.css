/* The whole layout for a sideways window, from a phone on its side to a low window on a desktop.
   The field is on the left. Beside it, what changes with each move comes first, and the rest is a
   scroll away.

   This sheet comes before the others, so each selector begins with .page to outrank them. */
@media (orientation: landscape) and (max-height: 30rem), (min-width: 40rem) and (max-height: 550px) {
  .page {
    /* The field leaves at least this much for the column beside it, and 1rem for main's gaps. */
    --least-aside-width: 18.5rem;
    --field-size: min(100dvh - 0.5rem, 100vw - var(--least-aside-width) - 1rem);

    display: grid;
  }

  .page .sky { order: 1; }

  .page main {
    grid-template-columns: var(--field-size) minmax(0, 28rem);
    gap: 0.5rem;
    padding: 0.25rem 0.25rem 0.75rem;
  }

  .page .field {
    position: sticky;
    top: 0.25rem;
  }

  .page #field { scroll-margin-top: 200vh; }

  .page aside {
    display: grid;
    grid-template-columns: minmax(0, 1fr) auto auto;
    gap: 0.3rem 0.5rem;
  }

  .page aside > * { grid-column: 1 / -1; }
  .page :is(.coach, .victory) { order: -1; }
  .page .hunt { order: 1; }
  .page .signpost { order: 2; }

  /* The count and the two spares share the first row. */
  .page :is(.score, .tray) { display: contents; }
  .page :is(.goals, .tray p) { grid-column: 1 / -1; }

  .page .tally {
    grid-area: 1 / 1;
    align-self: end;
    line-height: 1.1;
  }

  .page .meter {
    grid-area: 2 / 1;
    align-self: start;
  }

  /* The margin leaves room for a held spare to tilt. */
  .page .tray .pane {
    grid-row: 1 / 3;
    width: 2.75rem;
    height: 2.75rem;
    margin: 0.15rem 0.15rem 0.1rem 0;
  }

  /* A refusal beside the field stops short of the spares, which take 7rem with their gaps. */
  .page .refusal p { max-width: calc(var(--least-aside-width) - 7rem); }

  /* All four beams have to fit beside the field, hints and all. */
  .page .beams {
    --tile-width: 1.3rem;
    --tile-height: 1.4rem;
    --tile-font-size: 0.95rem;
    --above-tiles: 0rem;
    --below-tiles: 0rem;
    --bare-letter-height: 0.8rem;

    order: -3;
    gap: 0.2rem;
  }

  /* A hint goes below the rest, where it has the row's whole width. */
  .page .beam {
    grid-template:
      "sun spelling lock bulb"
      "sun outcome  lock bulb"
      "hint hint    hint hint" / auto minmax(0, 1fr) auto auto;
    gap: 0;
    padding: 0.15rem 0 0.1rem 0.4rem;
  }

  .page .beam div { display: contents; }
  .page .sun { grid-area: sun; margin-right: 0.4rem; }
  .page .spelling { grid-area: spelling; line-height: 0; }
  .page .outcome { grid-area: outcome; }
  .page .hint { grid-area: hint; width: auto; margin-right: 0.3rem; }
  .page .bulb { grid-area: bulb; }

  .page .lock {
    grid-area: lock;
    width: 2.25rem;
    min-width: 0;
    margin-right: 0.4rem;
  }

  .page .beam:has(.hint) button {
    align-self: stretch;
    height: auto;
    min-height: 0;
  }

  /* A beam that's too long to be a word has its letters without their tiles. */
  .page .spelling:has(> :nth-child(10)) span {
    width: auto;
    margin: 0;
    background: none;
    font: 700 0.75rem / var(--bare-letter-height) var(--font-sans);
  }

  .page :is(.outcome, .hint) {
    padding: 1px 0 0;
    font-size: 0.75rem;
    line-height: 1.15;
  }

  /* In the smallest windows a hint can take three lines, so its row is set tighter. */
  @media (max-width: 50rem) and (max-height: 27rem) {
    .page .beam:has(.hint) {
      --tile-height: 1.1rem;
      --bare-letter-height: 0.7rem;

      padding-block: 1px;
    }

    .page .beam:has(.hint) :is(.outcome, .hint) {
      padding: 0;
      font-size: 0.7rem;
      line-height: 0.75rem;
    }
  }

  .page .clue {
    order: -2;
    gap: 0;
    padding: 0.15rem 0 0.15rem 0.5rem;
  }

  .page .clue p {
    font-size: 0.75rem;
    line-height: 1.15;
  }

  /* The tray's advice gives up a line to an open clue, so that Undo stays on screen too. */
  .page aside:has(.clue) .tray p {
    display: flex;
    gap: 0.4rem;
    font-size: 0.75rem;
    line-height: 1.15;
  }

  .page aside:has(.clue) .tray small { font-size: inherit; }
}
