.toolbar { display: flex; flex-wrap: wrap; gap: 6px; align-items: center; }
p { flex: 1 1 20rem; line-height: 1.3; color: var(--faint-ink); }
b { color: var(--ink); }
