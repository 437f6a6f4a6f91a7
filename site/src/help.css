.help { width: min(38rem, 100vw - 1.5rem); max-width: none; background: var(--leaf); color: var(--ink); }
h2 { outline: none; font-size: 1.5rem; }
h3 { margin: 1.1rem 0 0; font-size: 1.15rem; }
h2, h3, p, ul { color: inherit; }
p, ul { margin: 0.5rem 0; }

.kinds { display: grid; grid-template-columns: repeat(3, 1fr); gap: 0.4rem; padding: 0; }

.kinds li {
  display: grid;
  justify-items: center;
  margin: 0;
  padding: 0.4rem 0;
  border-radius: var(--radius);
  background: var(--paper);
  font-size: 0.8rem;
  line-height: 1.3;
  text-align: center;
}
