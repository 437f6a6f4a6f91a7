/* The page is as wide as it can be while the whole picture still fits in the window. */
main {
  --side: 19rem;
  display: grid;
  gap: 0.6rem;
  max-width: max(62rem, (100dvh - 11.4rem) * 100 / 73 + var(--side) + 3rem);
  margin: 0 auto;
  padding: 0.6rem 1rem;
  background: none;
  color: var(--ink);
}

/* Winter has no picture to fit, and needs room for four maps in a row. */
main:not(:has(.autumn)) { max-width: 82rem; }

header { display: flex; align-items: center; gap: 0.25rem; }
h1 { margin: 0 auto 0 0; font-size: clamp(1.15rem, 5vw, 1.8rem); }
.kind { display: grid; width: 15rem; padding: 0.15rem 0; line-height: 1.3; text-align: left; white-space: normal; }
.kind small { color: var(--faded); }

.autumn { display: grid; grid-template-columns: minmax(0, 1fr) var(--side); gap: 0.6rem 1rem; }
.stage, aside { display: flex; flex-direction: column; gap: 0.6rem; }

@media (width < 56rem) {
  main { padding-inline: 0.4rem; }
  .autumn { grid-template-columns: minmax(0, 1fr); }
}
