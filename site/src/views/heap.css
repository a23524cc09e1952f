.heap { gap: 2px; }
.hint { font-size: 0.8rem; color: var(--faint-ink); }
.axis { text-align: center; }

/* It has room to wrap, so that what's below doesn't jump as the sentence changes. */
.place { min-height: 2lh; }

/* There's room for the tallest pile, with its number and flag. */
.piles { display: flex; container-type: inline-size; }

.pile {
  display: flex;
  flex: 1;
  flex-direction: column;
  gap: 0;
  align-items: center;
  justify-content: end;
  min-width: 0;
  height: calc(22.4cqw + 4.6rem);
  padding: 0;
  border-radius: 8px;
  opacity: 1;
}

/* In high contrast, the look would give a pile the system's colors, and hide its count. */
.pile { border: 0; background: none; color: inherit; }
.pile:enabled:hover { background: var(--paper); }
.pile:disabled { cursor: default; }
.pile svg { flex: none; width: 100%; height: auto; overflow: visible; }
.pile b { align-self: stretch; border-top: 3px solid #96602c; text-align: center; }
.pile[aria-current] b { border-radius: 0 0 8px 8px; background: var(--barn); color: white; }

.size { font-size: 0.75rem; line-height: 1.3; color: var(--faint-ink); }

.bale { fill: #e9c464; stroke: #a87f2a; stroke-width: 0.6; animation: drop 0.25s ease-in; }
.bale:nth-child(3n) { fill: #f3d98b; }
.bale:nth-child(7n) { fill: #dcb04a; }

.flag {
  position: relative;
  margin-bottom: 6px;
  padding: 2px 4px;
  border-radius: 5px;
  background: var(--barn);
  color: white;
  font-size: 0.7rem;
  font-weight: 700;
  line-height: 1.05;
  text-align: center;
  white-space: normal;
  animation: drop 0.25s ease-in;
}

.flag::after {
  content: "";
  position: absolute;
  top: 100%;
  left: calc(50% - 5px);
  border: 5px solid transparent;
  border-top-color: var(--barn);
}

@keyframes drop { from { translate: 0 -20px; opacity: 0; } }
