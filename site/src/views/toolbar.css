.toolbar { display: flex; flex-wrap: wrap; gap: 6px; align-items: center; }
.pair { display: flex; gap: 6px; }
button.small { padding-inline: 7px; }
p { flex: 1 1 13rem; line-height: 1.3; color: var(--faint-ink); }
b { color: var(--ink); }

label { display: flex; gap: 8px; align-items: center; margin-inline-start: auto; font-weight: 700; }
input { width: 6rem; }

/* If this changed its width, the slider could wrap to another line while it's being dragged. */
.district-sizes { width: 11em; text-align: end; white-space: nowrap; }
