.household { grid-template: minmax(0, 1fr) auto / minmax(0, 1fr); gap: 0; min-height: 0; }
.scrolling { display: grid; grid-template-columns: minmax(0, 1fr); gap: 1.25rem; padding-bottom: 1rem; }
footer { align-items: center; margin-top: 0; }
footer > p { flex: 1; }
h2 { font-size: 1.5rem; outline: none; overflow-wrap: anywhere; }
.farm input { max-width: 22rem; }
.rowless { display: grid; gap: 0.3rem; padding: 0.7rem 0.9rem; border-radius: var(--radius); background: var(--muted); }

.rowless blockquote {
  margin: 0;
  padding: 0 0 0 0.8rem;
  color: var(--foreground);
  font: 1.02rem/1.4 var(--font-heading);
  overflow-wrap: anywhere;
}

.part:empty { display: none; }
.household :global(.multi-select input) { flex-basis: 1.5rem; width: 1.5rem; min-width: 1.5rem; }

/* Only this part scrolls, so nothing is ever under the buttons. Its sides leave room for a focus ring. */
@media screen {
  .scrolling {
    grid-auto-rows: max-content;
    overflow-y: auto;
    margin-inline: -0.75rem;
    padding-inline: 0.75rem;
    scroll-padding-block: 0.5rem;
  }
}

@media (width >= 53rem) {
  .household :global(table) { table-layout: fixed; }
  .household :global(:is(th, td)) { padding-inline: 0.4rem; }
  .household :global(td) { padding-block: 0.5rem; }
  .household :global(th:nth-child(2)) { width: 19%; }
  .household :global(th:nth-child(3)) { width: 7.5rem; }
  .household :global(th:nth-child(4)) { width: 4.5rem; }
  .household :global(th:nth-child(n + 5)) { width: 19%; }
}

/* On a phone each row is a card, whose labels are short enough to leave room for a long name. */
@media (width < 40rem) {
  .household :global(td:not(:first-child, :empty)) {
    display: grid;
    grid-template-columns: 3.6rem minmax(0, 1fr);
    align-items: baseline;
    padding-inline: 0;
  }

  .household :global(td)::before { width: auto; margin: 0; }
  footer { flex-wrap: wrap; }
  footer > p { flex-basis: 100%; }
}
