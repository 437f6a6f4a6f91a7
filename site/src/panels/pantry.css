.food { display: flex; align-items: center; gap: 0.6rem; }
.food p { margin: 0; font-variant-numeric: tabular-nums; }
.track { flex: 1; height: 0.8rem; overflow: clip; border-radius: 1rem; background: var(--edge); }
.track div { height: 100%; background: #d0702c; transition: width 0.5s; }
.enough .track div { background: var(--good); }

dl { display: flex; justify-content: space-between; margin: 0; line-height: 1.2; text-align: center; }
dl div { display: flex; flex-direction: column-reverse; }
dl div:first-child { padding-right: 0.4rem; border-right: 1px solid var(--edge); }
dt { color: var(--faded); font-size: 0.7rem; font-weight: 400; }
dd { margin: 0; font-size: 1.15rem; font-weight: 700; }
.zero dd { color: var(--faded); font-weight: 400; }
