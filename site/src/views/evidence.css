.evidence { display: grid; gap: 0.25rem; margin: 0; padding: 0; list-style: none; }
.evidence:empty { display: none; }
li { display: flex; gap: 0.5rem; margin: 0; }
li :global(svg) { flex: none; margin-top: 0.15em; stroke-width: 3; }
.clue :global(svg) { color: light-dark(#2f7a45, #7fcf96); }
.doubt :global(svg) { color: var(--primary-text); }
