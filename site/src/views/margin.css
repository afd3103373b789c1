.margin {
  position: sticky;
  top: 1rem;
  display: grid;
  grid-template-columns: minmax(0, 1fr);
  grid-auto-rows: max-content;
  gap: 1.1rem;
  max-height: calc(100dvh - 2rem);
  overflow-y: auto;
  padding: 1.1rem 1.25rem 1.25rem;
  border-radius: var(--radius);
  outline: none;
}

.margin.open { background: var(--paper); box-shadow: var(--lift); }
header { display: flex; align-items: center; }
h2 { flex: 1; min-width: 0; font-size: 1.35rem; }
header h2 { overflow: hidden; text-overflow: ellipsis; white-space: nowrap; }
ol { display: grid; gap: 0.8rem; margin: 0; padding-inline-start: 1.2rem; color: var(--muted-foreground); }
strong { color: var(--foreground); }

/* On a phone it's a sheet along the bottom, which leaves the text in sight. */
@media (width < 50rem) {
  .margin { position: static; max-height: none; }

  .margin.open {
    position: fixed;
    inset: auto 0 0;
    z-index: 2;
    max-height: 48dvh;
    border-radius: 14px 14px 0 0;
    box-shadow: 0 -4px 24px #0004;
  }
}
