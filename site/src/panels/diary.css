/* The diary takes whatever height is left beside the picture. */
.diary { flex: 1 1 0; grid-template-rows: auto 1fr; min-height: 6.5rem; }

ol {
  contain: size;
  overflow: clip;
  color: var(--faded);
  font-size: 0.82rem;
  line-height: 1.3;
  mask: linear-gradient(black 65%, transparent);
}

li { padding-bottom: 0.3rem; }
li:first-child { color: var(--ink); font-weight: 600; }
