.bare { fill: #c9b688; }
.plot { fill: oklch(70% 0.07 calc(140 + var(--hue-shift))); }
.picked { fill: oklch(82% 0.14 95); }

.smudge, .chalk { fill: none; stroke-linecap: round; }
.smudge { stroke: #3d4a33; stroke-width: 8; opacity: 0.55; }
.chalk { stroke: white; stroke-width: 4; stroke-dasharray: 13 3 7 2; }

.letters {
  fill: var(--ink);
  stroke: var(--sheet);
  stroke-width: 4;
  stroke-linejoin: round;
  paint-order: stroke;
  font-size: 19px;
  font-weight: 700;
  text-anchor: middle;
}
