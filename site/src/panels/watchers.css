ul { display: grid; gap: 0.2rem; }

/* The height leaves room for two lines of intent, so that the panel doesn't jump. */
li { display: flex; align-items: center; gap: 0.65rem; min-height: 3.4rem; line-height: 1.25; }

strong { color: var(--jay); }
.intent { color: var(--faded); font-size: 0.82rem; }
.doubts { color: var(--jay); font-size: 0.82rem; }
.danger { color: var(--bad); font-weight: 600; }
.away :global(.portrait) { filter: grayscale(1); opacity: 0.5; }
