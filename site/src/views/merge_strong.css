button.primary { justify-self: start; }
.left { max-width: 54rem; }
.statements > li { padding-block: 0.4rem; }
