.bare { fill: #d6ccb8; }
.plot { fill: oklch(70% 0.07 calc(165 + var(--hue-shift))); }
.picked { fill: oklch(82% 0.14 95); }

.smudge, .chalk { fill: none; stroke-linecap: round; }
.smudge { stroke: #3d4a33; stroke-width: 8; opacity: 0.55; }
.chalk { stroke: white; stroke-width: 4; stroke-dasharray: 10 7 4 7; }

/* A letter is marked on the fleece, in the color of the sheep's eyes so that it shows. */
.letters text { fill: var(--eyes); font-size: 21px; font-weight: 700; text-anchor: middle; }
