.toolbar { display: flex; flex-wrap: wrap; gap: 6px; align-items: center; }
p { flex: 1 1 20rem; line-height: 1.3; color: var(--faint-ink); }
b { color: var(--ink); }

label { display: flex; gap: 8px; align-items: center; margin-inline-start: auto; font-weight: 700; }
input { width: 7rem; }
