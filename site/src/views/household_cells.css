.cell { display: grid; grid-template-columns: minmax(0, 1fr); gap: 0.25rem; text-align: start; }
.cell > input, .cell > select { width: 100%; min-width: 0; }
.line { display: flex; gap: 0.5rem; align-items: baseline; font-weight: 400; }
.line input { flex: none; align-self: start; margin-top: 0.2rem; }
.turn { flex: none; font-size: 0.8rem; color: var(--muted-foreground); }
.words { font: 1.02rem/1.4 var(--font-heading); overflow-wrap: anywhere; }
.left-out { color: var(--muted-foreground); text-decoration: line-through; }
.known { display: flex; gap: 0.3rem; overflow-wrap: anywhere; }
.known :global(svg) { flex: none; width: 0.8rem; height: 0.8rem; margin-top: 0.3em; color: var(--muted-foreground); }
