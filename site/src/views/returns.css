.returns { grid-column: 1; }
summary { font: 700 1.1rem/1.4 var(--font-heading); }
.returns :global(:is(td, th)) { height: auto; padding: 4px; }
.returns :global(:is(div, table, tr, td, th)) { background: var(--paper); }
