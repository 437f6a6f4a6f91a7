ul, .buttons { display: grid; grid-auto-columns: 1fr; grid-auto-flow: column; gap: 0.4rem; }

li {
  display: grid;
  place-content: center;
  justify-items: center;
  height: 3.4rem;
  border: 1.5px dashed var(--edge);
  border-radius: var(--radius);
  font-size: 0.75rem;
  font-weight: 600;
  line-height: 1.2;
}

.held { border: 1.5px solid #9dbbd6; background: #e3eef7; color: #2f5578; }
.dry { border-color: var(--sun); background: #fff0b8; color: #7a4e00; }
