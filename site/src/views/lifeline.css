.lifeline {
  --color: oklch(var(--ink) var(--hue));
  position: relative;
  display: block;
  height: 1rem;
  background: linear-gradient(var(--border), var(--border)) center / 100% 1px no-repeat;
}

.lifeline > span { position: absolute; top: 50%; translate: -50% -50%; }
.lifeline > .life { height: 4px; translate: 0 -50%; border-radius: 2px; background: var(--color); }

/* A bar across the end is a death. */
.ended::after { content: ""; position: absolute; inset: -5px -8px -5px auto; width: 2px; background: var(--foreground); }

.dot { width: 10px; height: 10px; border: 2px solid var(--color); border-radius: 50%; background: var(--paper); }
.now { height: 1.4rem; border-inline-start: 1.5px dashed var(--primary-text); }
.axis { display: flex; justify-content: space-between; font-size: 0.72rem; color: var(--muted-foreground); }
