.gaze { animation: look 0.4s 0.35s backwards; }
.gaze path { fill: var(--jay); fill-opacity: 0.14; stroke: var(--jay); stroke-opacity: 0.22; }

.flight {
  fill: none;
  stroke: var(--jay);
  stroke-width: 3.5;
  stroke-dasharray: 8 9;
  stroke-linecap: round;
}

@keyframes look { from { opacity: 0; } }
