.callout {
  position: absolute;
  left: var(--x);
  margin: -9cqw 0 0;
  padding: 0.15em 0.7em;
  /* Centered, unless that would cross an edge of the picture. */
  translate: clamp(2px - var(--x), -50%, 100cqw - var(--x) - 100% - 2px);
  border: 2px solid white;
  border-radius: 1em;
  color: white;
  font: 700 max(1.9cqw, 11px) / 1.4 var(--font-heading);
  white-space: nowrap;
  pointer-events: none;
  animation: rise 2.5s ease-out forwards;
}

.good { background: var(--good); }
.bad { background: var(--bad); }

@keyframes rise {
  80% { opacity: 1; }
  100% { opacity: 0; transform: translateY(-5cqw); }
}
