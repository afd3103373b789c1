.life-story {
  display: grid;
  grid-template-columns: minmax(0, 1fr);
  gap: 1.6rem;
  padding: clamp(1rem, 3vw, 2.5rem);
  border-radius: 3px;
  background: var(--paper);
  box-shadow: var(--lift);
  outline: none;
  scroll-margin-top: 6rem;
}

header { display: flex; flex-wrap: wrap; align-items: center; padding-bottom: 0.8rem; border-bottom: 3px double var(--border); }
h2 { flex: 1 1 16rem; font-size: 1.9rem; overflow-wrap: anywhere; }
.dates { font-size: 1.15rem; font-weight: 400; color: var(--muted-foreground); white-space: nowrap; }
.summary { max-width: 46rem; font: 1.2rem/1.65 var(--font-heading); }
sup { margin-inline: 0.1em; font: 600 0.7rem/0 var(--font-sans); color: var(--primary-text); }

.chapters { display: grid; gap: 1.1rem; margin: 0.3rem 0 0; padding: 0; list-style: none; }
.chapters > li { display: grid; grid-template-columns: 3.6rem minmax(0, 1fr); gap: 0.7rem; margin: 0; break-inside: avoid; }
.when { font: 600 1.2rem/1.2 var(--font-heading); white-space: nowrap; }
.said { font-weight: 600; }

@media (width < 40rem) {
  h2 { flex-basis: 100%; font-size: 1.6rem; }
}

@media print {
  .life-story { padding: 0; box-shadow: none; }
  header button { display: none; }
}
