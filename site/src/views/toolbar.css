.toolbar { margin-inline-start: auto; flex-wrap: nowrap; }
.notice { margin-bottom: 1.5rem; }
.welcome { display: flex; flex-wrap: wrap; align-items: center; justify-content: space-between; gap: 0.6rem 2rem; color: var(--muted-foreground); }
.welcome p { flex: 1 1 22rem; max-width: none; }
strong { display: block; font: 600 1.3rem/1.4 var(--font-heading); color: var(--foreground); }
@media print { .notice { display: none; } }
