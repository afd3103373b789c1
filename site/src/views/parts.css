.person { display: inline-block; padding-inline-start: 1.05rem; position: relative; line-height: 1.3; overflow-wrap: anywhere; }

.person::before {
  content: "";
  position: absolute;
  inset: 0.36em auto auto 0;
  width: 0.65rem;
  height: 0.65rem;
  border-radius: 50%;
  background: oklch(var(--ink) var(--hue));
}

.person.unresolved::before { background: none; border: 1.5px dashed var(--muted-foreground); }
.name { font: 600 1.05rem/1.3 var(--font-heading); }
.dates { font-size: 0.82rem; font-weight: 400; color: var(--muted-foreground); white-space: nowrap; }
