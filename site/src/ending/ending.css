.winter {
  display: grid;
  gap: 1.2rem;
  padding: clamp(0.7rem, 2vw, 1.4rem);
  position: relative;
  isolation: isolate;
  overflow: clip;
  border-radius: 14px;
  background: linear-gradient(#1f3050, #6f8db3);
  animation: appear 1.2s;
}

/* The snow's pattern repeats every 300px, which is how far it falls before it starts over. */
.winter::before {
  content: "";
  position: absolute;
  inset: -300px 0 0;
  z-index: -1;
  background:
    radial-gradient(circle at 20% 30%, #fff9 2px, transparent 3px) 0 0 / 170px 150px,
    radial-gradient(circle at 70% 60%, #fff6 1px, transparent 2px) 0 0 / 97px 100px,
    radial-gradient(circle at 45% 80%, #fff8 3px, transparent 4px) 0 0 / 263px 300px;
}

.verdict { display: flex; flex-wrap: wrap; align-items: center; justify-content: center; gap: 0.5rem 1.6rem; color: white; }
.den { width: 9.5rem; }
h2 { margin: 0; outline: none; color: inherit; font-size: clamp(1.6rem, 4vw, 2.4rem); }
.verdict p { margin: 0.3rem 0; font-size: 1.1rem; }
.verdict :is(#best, #difference) { color: #d5e3f0; font-size: 0.9rem; }
.row { margin: 0.8rem 0 0.5rem; }
.other { background: var(--leaf); color: var(--ink); }

.maps { display: grid; grid-template-columns: repeat(4, minmax(0, 1fr)); gap: 0.7rem; }

h3 {
  --portrait: 2rem;
  display: flex;
  align-items: center;
  gap: 0.5rem;
  height: 2.2rem;
  margin: 0;
  color: var(--jay, var(--ink));
  font-size: 1.2rem;
}

@media (width < 74rem) { .maps { grid-template-columns: 1fr 1fr; } }
@media (width < 38rem) { .maps { grid-template-columns: 1fr; } }

@media (prefers-reduced-motion: no-preference) {
  .winter::before { animation: snow 12s linear infinite; }
}

@keyframes appear { from { opacity: 0; } }
@keyframes snow { to { transform: translateY(300px); } }
