.returns { grid-column: 1; }
summary { font: 700 1.1rem/1.4 var(--font-heading); }
