.choices { display: grid; grid-template-columns: minmax(0, 1fr); gap: 0.35rem; }
.choices:empty { display: none; }

.choice {
  display: grid;
  grid-template-columns: minmax(0, 1fr) auto;
  gap: 0.3rem 0.5rem;
  align-items: center;
  padding: 0.5rem 0.7rem;
  border: 1px solid var(--border);
  border-radius: var(--radius);
  text-align: start;
}

.choice:hover { background: var(--muted); }
.choice > :global(.lifeline) { grid-column: 1 / -1; }
.scale { padding-inline: 0.7rem; }
.known { background: var(--muted); }
.more { font-size: 0.85rem; color: var(--primary-text); }
