.forecast { display: flex; align-items: center; gap: 0.5rem; color: var(--rain); }
h2 { margin: 0; color: var(--ink); font-size: 1.1rem; white-space: nowrap; }

.strip { position: relative; display: flex; flex: 1; gap: 2px; height: 0.9rem; }
.daylight { flex: 1; border-radius: 4px; background: linear-gradient(90deg, #fbd9a0, #ffd557, #eba36c); }
.shower, .past { position: absolute; inset-block: 0; }
.shower { background: var(--rain); }

.past {
  inset-block: -4px;
  border-right: 3px solid var(--ink);
  background: color-mix(in srgb, var(--paper) 70%, transparent);
}

p {
  width: 10.5rem;
  margin: 0;
  padding: 0.15rem 0;
  border-radius: 1rem;
  background: #dfe9f1;
  color: #2f5578;
  font-variant-numeric: tabular-nums;
  font-weight: 600;
  text-align: center;
}

.soon { background: #2f5578; color: white; }
