.council { gap: 2px; container-type: inline-size; }
h2 { font-size: min(1.3rem, 4.8cqw); text-align: center; color: var(--barn); }

.tally { display: grid; grid-template-columns: 4.2rem minmax(0, 1fr) 4.2rem; gap: 6px; align-items: center; }
.tally p { font-size: 0.75rem; line-height: 1.1; text-align: center; color: var(--faint-ink); }
.tally b { display: block; font: 700 1.5rem/1 var(--font-heading); color: var(--ink); }

/* Forced dark mode recolors a background, so a border image draws the wool over it. */
.ballots {
  position: relative;
  height: 14px;
  margin: 1px;
  box-shadow: 0 0 0 1px var(--wool-edge);
  background: var(--wool);
  border-image: var(--wool-image);
}

.ballots div { height: 100%; background: var(--wool); transition: width 0.2s; }

/* This marks half of the votes. */
.ballots::after { content: ""; position: absolute; inset: -5px calc(50% - 1px); background: var(--barn); }

.bench { display: flex; height: 48px; overflow: hidden; border-bottom: 6px solid #96602c; }
.bench > svg { flex: 1; align-self: end; min-width: 0; }

/* Forced dark mode would darken the sheet behind the black councilors. It leaves this alone, as
   part of a large picture. */
.wall { fill: var(--sheet); }

.councilor { transform-box: fill-box; animation: take-seat 0.5s ease-out; }
.coat { fill: var(--wool); stroke: var(--wool-edge); stroke-width: 0.9; }
.sash { stroke: #cf4b2c; stroke-width: 3.5; }

/* This keeps its line when it's empty, so that nothing moves as a tie comes or goes. */
.ties { min-height: 1.25rem; font-size: 0.9rem; line-height: 1.25rem; text-align: center; }

/* The new council stays out of sight until its fences are up. */
.councilor, .members p, .ties { transition: translate 0.5s ease-out, opacity 0.5s; }
.waiting .councilor { translate: 0 100%; transition: none; }
.waiting .members p, .waiting .ties { opacity: 0; transition: none; }

@keyframes take-seat { from { translate: 0 100%; } }
