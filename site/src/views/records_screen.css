.workbench {
  display: grid;
  grid-template-columns: 14rem minmax(0, 1fr) 25rem;
  gap: 1.75rem;
  align-items: start;
}

.shelf {
  position: sticky;
  top: 1rem;
  display: grid;
  grid-auto-rows: max-content;
  gap: 2px;
  max-height: calc(100dvh - 2rem);
  overflow-y: auto;
  margin: -3px;
  padding: 3px;
}

.shelf > :first-child { margin-bottom: 0.6rem; }

.entry {
  display: flex;
  gap: 0.7rem;
  align-items: baseline;
  justify-content: start;
  padding: 0.5rem 0.7rem;
  border-radius: var(--radius);
  text-align: start;
  overflow-wrap: anywhere;
}

.entry:hover { background: var(--muted); }
.entry[aria-current] { background: var(--paper); box-shadow: inset 3px 0 var(--primary), var(--lift); }
.year { flex: none; font: 600 1.05rem var(--font-heading); color: var(--primary-text); }

.reading { display: grid; gap: 1.5rem; grid-template-columns: minmax(0, 1fr); }

.leaf {
  display: grid;
  gap: 1.1rem;
  padding: clamp(1rem, 3vw, 2.25rem);
  background: var(--paper);
  border-radius: 3px;
  box-shadow: var(--lift);
}

.leaf > header {
  display: flex;
  align-items: center;
  gap: 0.25rem;
  padding-bottom: 0.7rem;
  border-bottom: 3px double var(--border);
}

.leaf h2 { flex: 1; font-size: 1.35rem; overflow-wrap: anywhere; }
.leaf > footer { display: flex; flex-wrap: wrap; align-items: center; gap: 0.5rem 0.9rem; margin-top: 0.4rem; }
.leaf > footer button { margin-inline-start: auto; }
.key { font-size: 0.8rem; color: var(--muted-foreground); text-underline-offset: 0.3em; }
.key.settled, .key.open { padding: 0.05rem 0.4rem; border-radius: 4px; }
.key.settled { background: oklch(var(--wash) 160); color: var(--foreground); }
.key.open { background: var(--unresolved-wash); outline: 1px dashed; outline-offset: -1px; }
.key.tied { font-style: italic; text-decoration: underline 2px var(--primary-text); }
.key.spotted { text-decoration: underline dotted 2px; }
.stated { display: grid; gap: 0.4rem; padding-inline: clamp(1rem, 3vw, 2.25rem); }
.workbench > .empty { grid-column: 2 / -1; }

@media (width < 75rem) {
  .workbench { grid-template-columns: minmax(0, 1fr) 22rem; gap: 1.25rem; }
  .shelf { position: static; grid-column: 1 / -1; display: flex; overflow-x: auto; padding: 2px 2px 6px; gap: 0.4rem; }
  .shelf > * { flex: none; }
  .shelf > :first-child { margin: 0; }
  .workbench > .empty { grid-column: 1 / -1; }
}

@media (width < 50rem) {
  .workbench { grid-template-columns: minmax(0, 1fr); }
  .workbench:has(:global(.margin.open)) { padding-bottom: 48dvh; }
}
