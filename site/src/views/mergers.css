.statements > li { padding-block: 0.5rem; }
strong { font-weight: 600; }
.split-all { justify-self: start; margin-top: 0.5rem; }
@media print { button { display: none; } }
