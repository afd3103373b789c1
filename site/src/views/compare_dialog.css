.pair { display: grid; grid-template-columns: minmax(0, 1fr); gap: 1.1rem; }
header { display: flex; flex-wrap: wrap; align-items: center; gap: 0.3rem 0.8rem; }
h2 { font-size: 1.5rem; outline: none; }
.sides { display: grid; grid-template-columns: repeat(auto-fit, minmax(min(100%, 17rem), 1fr)); gap: 1rem; }

.side {
  display: grid;
  gap: 0.6rem;
  align-content: start;
  padding: 0.9rem 1rem;
  border: 1px solid var(--border);
  border-radius: var(--radius);
  background: var(--paper);
}

.passages { display: grid; gap: 0.7rem; max-height: 13rem; overflow-y: auto; }
footer { flex-wrap: wrap; }
