.needed { --fate: #a9cf94; }
.surplus { --fate: #f7c331; }
.losing { --fate: #e7b3ad; }

.lineup > svg { width: 100%; will-change: transform; }
.stretch { fill: var(--fate); stroke: var(--sheet); stroke-width: 1.5; }
.ground { fill: var(--sheet); }
.lane:hover .ground { fill: var(--line); }
.count { fill: var(--faint-ink); font-size: 13px; text-anchor: middle; }
.winner { fill: var(--ink); font-size: 16px; font-weight: 700; }
.halfway { stroke: var(--ink); stroke-dasharray: 2 3; }
.halfway, .voters { pointer-events: none; }

/* The two sides face each other. */
.voters { --size: 0.54; }
.crowded .voters { --size: 0.47; }
.black { scale: var(--size); }
.white { scale: calc(-1 * var(--size)) var(--size); }

/* The sheep set off as the posts arrive, and the lanes are marked once the fences are up. */
.voters > g { transition: translate 0.3s; }
.waiting .voters > g { transition: translate 0.9s ease-in-out calc(1.1s + var(--dawdle)); }
.lane { transition: opacity 0.6s 0.5s; }
.waiting .lane { opacity: 0; transition: none; }

.fates { display: grid; grid-template-columns: repeat(auto-fit, minmax(8.8rem, 1fr)); gap: 6px; margin: 0; line-height: 1.3; }

/* The key's swatches are border images, since forced dark mode would recolor a plain border. */
.fates div { padding-inline-start: 6px; border-inline-start: 8px solid; border-image: linear-gradient(var(--fate) 0 0) 1; }

dt, dd { margin: 0; font-size: 0.8rem; font-weight: 400; }
dt, .tie { color: var(--faint-ink); }
b { color: var(--ink); }
.tie { font-size: 0.8rem; }

/* It keeps its room, so that the heap below doesn't jump as a tie comes or goes. */
.unneeded { visibility: hidden; }
