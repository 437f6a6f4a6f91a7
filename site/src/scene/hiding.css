.place { display: flex; align-items: center; gap: 0.3em; }
.stock { display: flex; gap: 0.2em; margin: 0.1em -0.15em; }
.stock:not(:has(b)) { display: none; }
b { min-width: 1.4em; padding: 0 0.35em; border-radius: 1em; background: var(--ink); color: white; text-align: center; }
.rotting { background: var(--bad); }

.suspects {
  --portrait: max(2.2cqw, 9px);
  position: absolute;
  top: calc(100% - 0.25cqw);
  left: 50%;
  translate: -50%;
  display: flex;
  gap: 3px;
}

.doubter {
  display: flex;
  align-items: center;
  gap: 0.2em;
  height: var(--portrait);
  padding-right: 0.2em;
  border-radius: var(--portrait);
  background: var(--jay);
  box-shadow: 0 0 0 1.5px var(--jay);
  color: white;
  font-size: max(1.6cqw, 10px);
  font-weight: 700;
  line-height: 1;
}

.contents { display: flex; flex-wrap: wrap; width: 14.5rem; padding: 0.4rem 0.5rem; border-bottom: 1px solid var(--edge); margin-bottom: 0.25rem; }
.contents p { width: 100%; margin: 0; color: var(--faded); }
.contents .belief { color: var(--jay); font-size: 0.8rem; font-weight: 600; }
.contents strong { color: var(--ink); }

.choice { display: grid; width: 13rem; padding: 0.15rem 0; line-height: 1.3; text-align: left; white-space: normal; }
.deed { font-weight: 600; }
.safe { color: var(--good); }
.seen { color: var(--bad); }
