.ledger { margin-top: 0.5rem; padding: 1rem; border-radius: var(--radius); background: var(--paper); box-shadow: var(--lift); }
.question { font: 600 1.05rem var(--font-heading); }
.quoted { font: 1rem/1.45 var(--font-heading); white-space: normal; }
