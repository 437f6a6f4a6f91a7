@import "stet/look";

@palette { color: #b4481c; gray: warm }

:root {
  --font-heading: "Iowan Old Style", "Palatino Linotype", Palatino, Georgia, "Liberation Serif", serif;
  --radius: 10px;
  --step: 260ms;
  --paper: #f6ecd7;
  --leaf: #fffaee;
  --edge: #e0cfab;
  --ink: #3b2718;
  --faded: #735c45;
  --sun: #f2b01e;
  --rain: #4f7ba3;
  --good: #3f6f2a;
  --bad: #ad2c1c;
}

html, body { background: var(--paper); }
h1, h2, h3 { font-family: var(--font-heading); }

.jay-pip { --jay: #2468c8; }
.jay-madge { --jay: #b8327f; }
.jay-gall { --jay: #0b7a6c; }

.panel {
  display: grid;
  align-content: start;
  gap: 0.45rem;
  padding: 0.65rem 0.8rem;
  border: 1px solid var(--edge);
  border-radius: 14px;
  background: var(--leaf);
}

.panel h2 { margin: 0; font-size: 1.05rem; }
.panel :is(ul, ol, dl, dd, li, p) { margin: 0; }
.panel :is(ul, ol) { padding: 0; list-style: none; }

.specimen { flex: none; width: 1.75rem; height: 1.75rem; }

/* Says that an autumn is wily. */
.wily {
  width: fit-content;
  margin: 0;
  padding: 0.1em 0.7em;
  border-radius: 1em;
  background: #53308c;
  color: white;
  font-weight: 700;
  line-height: 1.5;
}

/* Refusals and tooltips let the pointer through to the game. */
.toasts, .toasts *, .tip, .tip * { pointer-events: none; }

/* Only the newest refusal shows, so that they never pile up. */
.toast ~ .toast, .toast-dismiss { display: none; }
.toast { padding-inline: 1rem; }
.toasts.at-top { --toasts-inset: 0 0 auto; width: fit-content; margin-inline: auto; }

/* Stet's own notices, such as that a save failed, have a button, so they can't let presses through.
   They lie over the title instead, and scroll with it. */
#notices { position: absolute; inset: 0.3rem auto auto 0.4rem; width: min(24rem, 100% - 6.5rem); font-size: 0.85rem; }
:root:has(#notices p) .toasts.at-top { --toasts-inset: 6rem 0 auto; }
