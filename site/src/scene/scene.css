.scene {
  position: relative;
  container-type: inline-size;
  overflow: clip;
  border-radius: 14px;
  background: #cfe6e6;
  box-shadow: 0 2px 14px #5a3a1430;
  user-select: none;
}

svg { display: block; width: 100%; height: 73cqw; }

/* The lowest labels go under the patches when there's no room between them. */
@container (width < 40rem) {
  svg { height: calc(72cqw + 40px); }
}

.wily { position: absolute; top: 1.2cqw; left: 1.2cqw; font-size: max(1.6cqw, 11px); }

.route polyline {
  fill: none;
  stroke: #fff;
  stroke-width: 4;
  stroke-dasharray: 0 9;
  stroke-linecap: round;
}

.route circle { fill: #fff; stroke: var(--ink); stroke-width: 1.5; }

@media (prefers-reduced-motion: no-preference) {
  svg :global(.mover) { transition: transform var(--step) linear; }
  svg :global(.perching) { transition: transform 0.5s ease-in-out; }
}
