section { display: grid; grid-template-columns: minmax(0, 1fr); gap: 1rem; }
section > button { justify-self: center; }
.cards { display: grid; grid-template-columns: repeat(auto-fill, minmax(min(100%, 25rem), 1fr)); gap: 1rem; }

.match {
  display: flex;
  flex-direction: column;
  gap: 0.9rem;
  padding: 1.1rem 1.25rem;
  border-radius: var(--radius);
  background: var(--paper);
  box-shadow: var(--lift);
}

footer { display: flex; align-items: center; justify-content: space-between; margin-top: auto; }
