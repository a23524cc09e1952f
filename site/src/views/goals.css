.goals { display: grid; grid-template-columns: repeat(3, minmax(0, 1fr)); gap: 8px; }

.choice {
  display: grid;
  grid-template-columns: minmax(0, 1fr) 84px;
  gap: 3px 7px;
  align-items: center;
  padding: 7px 9px;
  border: 2px solid var(--line);
  border-radius: 12px;
  background: var(--sheet);
  text-align: start;
  cursor: pointer;
  transition: border-color 0.15s, translate 0.15s;
}

.choice:disabled { cursor: default; opacity: 0.6; }
.choice:enabled:hover { border-color: #c9967e; translate: 0 -1px; }
.choice[aria-pressed="true"] { border-color: var(--barn); box-shadow: 0 3px 0 var(--barn); }
.choice[aria-pressed="true"] strong { color: var(--barn); }

strong { grid-column: 1 / -1; font: 700 1.15rem/1.2 var(--font-heading); }
svg { grid-row: 2 / 4; width: 100%; height: auto; }
small { min-height: 2lh; font-size: 0.75rem; line-height: 1.2; color: var(--faint-ink); }
b { display: block; color: var(--ink); white-space: nowrap; }

.outline { fill: none; stroke: #5d3a1c; stroke-width: 13; stroke-linecap: round; }
.searching .goal svg { opacity: 0.6; }

.seats { display: flex; gap: 1px; height: 12px; }

/* Forced dark mode recolors backgrounds but not border images, so those draw the ground behind the
   seats and the wool of each. */
.seats:has(i) { border-image: linear-gradient(var(--sheet) 0 0) fill 0 / 0 / 2px; }
.seats i {
  flex: 0 1 9px;
  height: 12px;
  overflow: hidden;
  border: 1px solid var(--wool-edge);
  border-radius: 5px 5px 1px 1px;
  background: var(--wool);
}

.seats i::before { content: ""; display: block; height: 100%; border-image: var(--wool-image); }

.caption { position: relative; display: flex; flex-wrap: wrap; gap: 8px; align-items: center; min-height: 2.4rem; }
.caption progress { position: absolute; inset: auto 0 -5px; width: 100%; height: 3px; }

/* The longest captions lie unseen under the one that shows, and there's room for the longest word.
   So no change of caption moves the pasture. */
.words { display: grid; flex: 1 8rem; align-items: center; line-height: 1.3; }
.words > * { grid-area: 1 / 1; }
.room { visibility: hidden; }
.room::before { content: attr(data-words); }

@media (width >= 1260px) {
  .goals { grid-template-columns: minmax(0, 1fr); grid-auto-rows: 1fr; }
  .choice { align-content: center; }
}

@media (width < 660px) {
  .goals { grid-template-columns: repeat(2, minmax(0, 1fr)); }
  .words { flex-basis: 100%; align-items: start; min-height: 2lh; }
}
