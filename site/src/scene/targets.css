/* One cqw is ten of the picture's units. */
.target { position: absolute; left: var(--x); width: 10.4cqw; height: 9cqw; translate: -50% -50%; }
.patch { translate: -50% -66%; }
.cache { translate: -50% -53%; }
.twig { width: 14cqw; height: 10cqw; translate: -50% -27%; }

.target > :global(button) {
  position: absolute;
  inset: 0;
  width: 100%;
  height: 100%;
  min-height: 0;
  border-radius: 2cqw;
  background: none;
  cursor: pointer;
  touch-action: manipulation;
  transition: background 0.15s, box-shadow 0.15s;
}

@media (hover: hover) {
  .target > :global(button:hover) { background: #ffffff30; box-shadow: 0 0 0 2px #ffffffb0; }
}

/* Before the first move, the patches show that they can be clicked. */
.beckoning { border-radius: 2cqw; box-shadow: 0 0 8px 3px #fff; }

@media (prefers-reduced-motion: no-preference) {
  .beckoning { animation: beckon 0.9s ease-in-out infinite alternate; }
}

@keyframes beckon { to { opacity: 0.4; } }

.tag {
  position: absolute;
  bottom: 0;
  left: 50%;
  /* Centered, unless that would cross an edge of the picture. */
  translate: clamp(2px - var(--x), -50%, 100cqw - var(--x) - 100% - 2px);
  display: flex;
  align-items: center;
  gap: 0.3em;
  padding: 0.1em 0.6em;
  border-radius: 1em;
  background: #dfe3e6;
  box-shadow: 0 1px 3px #0004;
  color: var(--ink);
  font-size: max(1.3cqw, 10px);
  font-weight: 600;
  line-height: 1.4;
  white-space: nowrap;
}

.sunny { background: #ffe27a; }

/* A hiding place's label starts at its foot and grows downward, so that the place stays in view. */
.cache .tag { top: 6.5cqw; bottom: auto; flex-direction: column; gap: 0; border-radius: 0.8em; background: var(--leaf); }
.cache .green { background: var(--good); color: white; }

.turn {
  position: absolute;
  top: 0;
  left: 0;
  width: 1.5em;
  border-radius: 50%;
  background: var(--ink);
  color: white;
  font-size: max(1.4cqw, 10px);
  font-weight: 700;
  line-height: 1.5;
  text-align: center;
  pointer-events: none;
}

/* Labels stop shrinking before the picture does, so in a small one they move out of the way: the
   lowest go under the patches, and the Knothole's over its hole, clear of the Morning Bough's. The
   Hollow's rises just enough to clear the patches. */
@container (width < 40rem) {
  .cache .tag[data-cache="hollow"] { top: min(6.5cqw, 14.4cqw - 3.2em); }
  .cache .tag:is([data-cache="stump"], [data-cache="stone"], [data-cache="leaves"], [data-cache="log"]) { top: 11.1cqw; }
  .cache .tag[data-cache="knothole"] { top: auto; bottom: 10.5cqw; }
}

@media (width < 36rem) {
  .tag { padding: 0.1em 0.35em; }
  .name:not(.mentioned) { display: none; }
}
