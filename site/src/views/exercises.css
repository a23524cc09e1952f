.exercises {
  display: grid;
  grid-column: 1 / -1;
  grid-template-columns: repeat(auto-fit, minmax(min(17rem, 100%), 1fr));
  gap: 18px 36px;
  margin-top: 10px;
  padding-block: 20px 6px;
  border-top: 2px dashed var(--line);
}

p { margin-top: 4px; font-size: 0.95rem; color: var(--faint-ink); }
em { color: var(--barn); font-style: normal; font-weight: 700; }
