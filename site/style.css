@import "stet/look";

/* The red of a rubric, on warm paper. */
@palette { color: #8f2f22; gray: warm }

:root {
  --font-heading: "Iowan Old Style", "Palatino Linotype", Palatino, Georgia, "Liberation Serif", serif;
  --radius: 6px;
  --background: var(--paper);
  --card: var(--paper);
  --popover: var(--paper);
  --secondary: light-dark(#eee8d9, #322d28);
  --muted: light-dark(#efe9db, #322d28);
  --border: light-dark(#ddd4c1, #433c35);
  --desk: light-dark(#f3eee3, #191614);
  --paper: light-dark(#fffdf7, #26221e);
  --lift: 0 0 0 1px light-dark(#3b2a1018, #ffffff14), 0 2px 8px #3b2a1012;
  --unresolved-wash: light-dark(#f1ede4, #332e29);

  /* A lightness and a chroma, to go with a person's hue. */
  --wash: 0.9 0.065;
  --ink: 0.56 0.12;
}

@media (prefers-color-scheme: dark) {
  :root { --wash: 0.4 0.07; --ink: 0.74 0.11; }
}

html, body { background: var(--desk); }
h1, h2 { font-family: var(--font-heading); letter-spacing: 0; }
h1, h2, h3, h4, p { margin: 0; }

.page { max-width: 92rem; margin-inline: auto; padding: 0 clamp(0.75rem, 2.2vw, 2rem) 3rem; }

.masthead {
  display: flex;
  flex-wrap: wrap;
  align-items: center;
  gap: 0.25rem 2.5rem;
  margin-bottom: 1.5rem;
  padding-top: 0.6rem;
  border-bottom: 1px solid var(--border);
}

.masthead h1 { font-size: 1.6rem; white-space: nowrap; }
.masthead [role=tablist] { border: 0; box-shadow: none; align-self: stretch; }
.masthead [role=tab] { min-height: 3rem; font-size: 0.98rem; }
.count { font-size: 0.78rem; color: var(--muted-foreground); font-variant-numeric: tabular-nums; }
.masthead em { color: var(--primary-text); }

h3 {
  font: 600 0.75rem var(--font-sans);
  letter-spacing: 0.07em;
  text-transform: uppercase;
  color: var(--muted-foreground);
}

/* A plain button is too faint against the desk. */
.raised { background: var(--paper); box-shadow: var(--lift); }
.raised:hover { background: var(--muted); }

dialog.roomy { width: min(54rem, 100vw - 1.5rem); max-width: none; }
dialog.widest { width: min(76rem, 100vw - 1.5rem); }

/* What's in it is kept to the dialog's height, and does its own scrolling. */
dialog.framed[open] { display: flex; flex-direction: column; }

.fields { display: flex; gap: 0.6rem; align-items: end; }
.fields > label { flex: 1; min-width: 0; }
.fields > .short { flex: 0 0 6.5rem; }
.transcript { min-height: 11rem; font: 1.1rem/1.6 var(--font-heading); }

.statements { margin: 0; padding: 0; list-style: none; }

.statements > li {
  display: flex;
  align-items: center;
  gap: 0.5rem;
  min-height: 2.1rem;
  margin: 0;
  border-bottom: 1px solid var(--border);
  overflow-wrap: anywhere;
}

.statements > li > :first-child { flex: 1; }

.part { display: grid; grid-template-columns: minmax(0, 1fr); gap: 0.5rem; }
.tools { --gap: 0.25rem; }
form.inline { display: grid; grid-template-columns: auto minmax(0, 1fr) auto; gap: 0.4rem; }

.screen { display: grid; grid-template-columns: minmax(0, 1fr); gap: 2.5rem; }
.screen h2 { font-size: 1.5rem; }

@media print {
  html, body { background: none; }
  .masthead { display: none; }
}

@media (width < 50rem) {
  html:has(.margin.open) { scroll-padding-bottom: 54dvh; }
  .masthead { column-gap: 0.5rem; margin-bottom: 1rem; }
  .masthead h1 { font-size: 1.3rem; }
  .masthead [role=tablist] { order: 1; flex: 1 0 100%; justify-content: space-between; gap: 0; }
  .masthead [role=tab] { min-height: 2.6rem; font-size: 0.9rem; }
}
