.passage { display: grid; gap: 0.15rem; margin: 0; padding-inline-start: 0.8rem; border-inline-start: 2px solid var(--border); }

blockquote {
  margin: 0;
  padding: 0;
  border: 0;
  color: var(--foreground);
  font: 1.02rem/1.5 var(--font-heading);
  white-space: pre-line;
  overflow-wrap: anywhere;
}

figcaption, figcaption button { font-size: 0.8rem; text-align: start; }
mark { padding: 0 0.1em; color: inherit; font-weight: 600; background: light-dark(#f6e3a8, #5a4a1e); border-radius: 2px; }

.conflict {
  display: grid;
  gap: 0.8rem;
  padding: 1rem;
  border: 1px solid light-dark(#dba79c, #7d4036);
  border-radius: var(--radius);
  background: light-dark(#fcf1ec, #35221f);
}

h4 { display: flex; gap: 0.5rem; align-items: center; font-size: 1rem; color: var(--primary-text); }
h4 :global(svg) { flex: none; }
ol { display: grid; grid-template-columns: repeat(auto-fit, minmax(min(100%, 17rem), 1fr)); gap: 0.9rem 1.5rem; margin: 0; padding: 0; list-style: none; }
li { display: grid; gap: 0.35rem; align-content: start; margin: 0; }
.statement { font-weight: 600; }
