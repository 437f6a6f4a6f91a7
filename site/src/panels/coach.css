p {
  display: flex;
  align-items: center;
  gap: 0.6rem;
  min-height: 3.6rem;
  margin: 0;
  padding: 0.3rem 0.9rem;
  border-radius: 14px;
  background: var(--ink);
  color: var(--leaf);
  font-size: 1rem;
  line-height: 1.3;
}

.urgent { background: var(--bad); }

@media (width < 36rem) {
  p { min-height: 4.1rem; font-size: 0.875rem; }
}
