.family { --line: 1.5px solid light-dark(#b5a88e, #6d6355); --drop: 0.8rem; display: grid; overflow-x: auto; padding-bottom: 2px; }
.generation { position: relative; display: flex; justify-content: safe center; }
.generation:empty { display: none; }

.node {
  position: relative;
  display: grid;
  justify-items: center;
  align-content: center;
  gap: 0;
  min-width: 7.5rem;
  margin-inline: 0.4rem;
  padding: 0.4rem 0.7rem;
  border: 1px solid var(--border);
  border-radius: var(--radius);
  text-align: center;
}

button.node:hover { background: var(--muted); }
.self { border: 1.5px solid var(--foreground); }
small { color: var(--muted-foreground); }

/* Each parent or child has a stub to a shared rail, and the rail has one to the person. */
.elders { margin-bottom: var(--drop); padding-bottom: var(--drop); }
.younger { margin-top: var(--drop); padding-top: var(--drop); }
.elders::after, .younger::after, :is(.elders, .younger) > .node::before, :is(.elders, .younger) > .node::after { content: ""; position: absolute; height: var(--drop); pointer-events: none; }
.elders::after, .younger::after, :is(.elders, .younger) > .node::before { left: 50%; border-left: var(--line); }
:is(.elders, .younger) > .node::after { inset-inline: calc(-0.4rem - 1px); }
.elders::after, .elders > .node::before, .elders > .node::after { top: 100%; }
.younger::after, .younger > .node::before, .younger > .node::after { bottom: 100%; }
.elders > .node::after { border-bottom: var(--line); }
.younger > .node::after { border-top: var(--line); }
:is(.elders, .younger) > .node:first-child::after { left: 50%; }
:is(.elders, .younger) > .node:last-child::after { right: 50%; }

.own { display: grid; grid-template-columns: 1fr auto 1fr; }
.beside { display: grid; gap: 0.4rem; justify-content: start; }
.beside:first-child { justify-content: end; }
.beside > .node::before { content: ""; position: absolute; top: 50%; right: 100%; width: calc(0.8rem + 1px); border-top: 4px double light-dark(#b5a88e, #6d6355); }
.beside:first-child > .node::before { left: 100%; border-top: var(--line); }

/* A phone has no room for a chart, so there it's a list. */
@media (width < 40rem) {
  .family, .family .generation:not(:empty), .beside { display: flex; flex-direction: column; gap: 0.35rem; margin: 0; padding: 0; }
  .beside:empty, .family .generation::after, .family .generation .node::before, .family .generation .node::after { display: none; }
  .node { display: flex; justify-content: start; align-items: baseline; gap: 0.6rem; margin: 0; text-align: start; }
  small { flex: 0 0 4rem; }
}
