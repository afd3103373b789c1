.people { display: grid; grid-template-columns: 21rem minmax(0, 62rem); gap: 1.75rem; align-items: start; }
.roll { position: sticky; top: 1rem; display: grid; grid-template-columns: minmax(0, 1fr); gap: 0.5rem; }
.scale { padding-inline: 0.8rem; }
.entries { display: grid; grid-auto-rows: max-content; gap: 2px; max-height: calc(100dvh - 11rem); overflow-y: auto; margin: -3px; padding: 3px; }
.entry { display: grid; grid-template-columns: minmax(0, 1fr); gap: 0.2rem; padding: 0.5rem 0.8rem; border-radius: var(--radius); text-align: start; }
.entry:hover { background: var(--muted); }
.entry[aria-current] { background: var(--paper); box-shadow: inset 3px 0 var(--primary), var(--lift); }

@media (width < 62rem) {
  .people { grid-template-columns: minmax(0, 1fr); gap: 1rem; }
  .roll { position: static; }
  .entries { max-height: 13rem; }
}

@media print {
  .people { display: block; }
  .roll { display: none; }
}
