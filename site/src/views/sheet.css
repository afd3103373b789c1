.text {
  font: 1.3rem/2.15 var(--font-heading);
  white-space: pre-wrap;
  overflow-wrap: anywhere;
  user-select: none;
  border-radius: 4px;
  outline-offset: 0.6rem;
}

span { padding-block: 0.14em; }
.word { cursor: pointer; }
.word:hover:not(.mention) { background: var(--muted); }

.mention {
  padding-inline: 0.22em;
  border-radius: 0.28em;
  background: oklch(var(--wash) var(--hue));
  box-decoration-break: clone;
}

.mention.unresolved {
  background: var(--unresolved-wash);
  outline: 1.5px dashed var(--muted-foreground);
  outline-offset: -1.5px;
}

.phrase {
  font-style: italic;
  text-decoration: underline 2px var(--primary-text);
  text-underline-offset: 0.46em;
}

.spot {
  text-decoration: underline dotted 2px var(--muted-foreground);
  text-underline-offset: 0.3em;
}

.text .selected, .text .word.selected:hover, .text .mention.selected {
  color: var(--paper);
  background: var(--foreground);
  outline: none;
}
