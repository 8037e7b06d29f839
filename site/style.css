@import "stet/look";
@import "./sideways.css";

@palette { color: #ffc845 }

:root {
  --font-heading: Rockwell, "Roboto Slab", Georgia, "DejaVu Serif", serif;
  --night: #161126;
  --ink: #1c1530;
  --panel: #231b3a;
  --faint: #b3a8cf;
  --brass: #e0b266;
  --lamp: #ffd678;

  /* The field takes whatever height the sky leaves it. */
  --sky-height: clamp(7.5rem, 21vh, 14rem);
  --aside-width: 23rem;
  --field-size: clamp(26rem, 100dvh - var(--sky-height) - 2rem, 52rem);
}

html, body { background: var(--night); }

/* picture/paint.stet has the same colors. */
.tint-gold { --tint: rgb(255 200 69); }
.tint-coral { --tint: rgb(255 128 120); }
.tint-mint { --tint: rgb(95 230 184); }
.tint-sky { --tint: rgb(128 192 255); }

.page {
  min-height: 100dvh;
  background: var(--night);
}

.sky {
  position: relative;
  height: var(--sky-height);
  padding: 0 1rem;
}

.sky hgroup {
  position: relative;
  container-type: inline-size;
  max-width: calc(var(--field-size) + var(--aside-width) + 1.5rem);
  margin: 0 auto;
  padding-top: calc(var(--sky-height) * 0.36 - 1.8rem);
  text-shadow: 0 1px 0.6rem #231a52;
}

.sky h1 {
  color: #fff3d6;
  /* This keeps the title to the left of the tower. */
  font-size: 3.1cqw;
}

.sky p {
  color: #f6dbe0;
  font-size: max(0.8rem, 1.5cqw);
}

h2 { font-family: var(--font-heading); }

main {
  display: grid;
  grid-template-columns: minmax(0, var(--field-size)) var(--aside-width);
  justify-content: center;
  align-items: start;
  gap: 1.5rem;
  padding: 0.75rem 1rem 1rem;
}

/* A clue scrolls to the field. Where the two are side by side, that goes to the top of the page. */
#field { scroll-margin-top: 200vh; }

aside {
  display: grid;
  gap: 0.75rem;
}

.signpost {
  display: flex;
  align-items: center;
  gap: 0.3rem;
}

.signpost hgroup { flex: 1; }
.signpost h2 { font-size: 1.3rem; }

.signpost p {
  margin: 0;
  color: var(--faint);
  font-size: 0.8rem;
}

dialog { background: var(--panel); }

button:not(.plain, .ghost, .primary) {
  border-color: #ffffff24;
  background: #2c2348;
}

button:not(.plain, .primary):enabled:hover { background: #3a2f5c; }

.coach {
  margin: 0;
  padding: 0.7rem 0.9rem;
  border-radius: 0.8rem;
  background: linear-gradient(100deg, #3b2466, #5a2c66);
}

@media (max-width: 50rem) {
  :root { --sky-height: 7.5rem; }

  .sky hgroup {
    padding-top: 0.4rem;
    text-align: center;
  }

  .sky h1 { font-size: 1.3rem; }
  .sky p { display: none; }
}

@media (max-width: 50rem), (orientation: portrait) {
  main {
    grid-template-columns: minmax(0, 36rem);
    gap: 0.5rem;
    padding: 0 0.5rem 1rem;
  }

  /* What changes with each move goes right beneath the field, with the spares within a drag of it. */
  aside { display: contents; }
  .signpost { order: -4; }
  .field, .clue { order: -3; }
  .coach, .victory { order: -2; }
  .beams, .tray { order: -1; }
  #field { scroll-margin-top: 0.5rem; }
}
