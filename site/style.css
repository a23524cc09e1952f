@import "stet/look";

@palette { color: #a63d26; gray: warm }

/* Each view's own styles are beside it, in src/views. */
:root {
  --font-heading: "Iowan Old Style", "Palatino Linotype", Palatino, Georgia, serif;
  --radius: 10px;
  --paper: #f6f0e1;
  --sheet: #fffcf4;
  --line: #ddd2b8;
  --ink: #2b2722;
  --faint-ink: #6a6152;
  --barn: #a63d26;
}

/* Black and white are the votes, so no dark mode, high contrast or printer may change a color. */
html, body, main {
  background: var(--paper);
  color: var(--ink);
  color-scheme: only light;
  forced-color-adjust: none;
  -webkit-print-color-adjust: exact;
  print-color-adjust: exact;
}

.black {
  --wool: #2b2930;
  --wool-edge: #121015;
  --face: #58525e;
  --eyes: #fff;
  --legs: #17151a;
  --grass-lightness: 64%;
  --grass-hue: 152;
}

.white {
  --wool: #fffefa;
  --wool-edge: #867d69;
  --face: #f2d6bf;
  --eyes: #2b2722;
  --legs: #867059;
  --grass-lightness: 89%;
  --grass-hue: 128;
}

/* On a device that prefers light, Chromium's forced dark mode ignores `only light`. It recolors
   backgrounds, borders and small pictures, but leaves border images and large pictures alone. So
   the votes, the seats, the ground behind them and the lineup's key are drawn in those. */
.black, .white { --wool-image: linear-gradient(var(--wool) 0 0) fill 0; }

/* Dark grass is a black win and pale grass a white one. The hue only tells districts apart. */
.grass { fill: oklch(var(--grass-lightness) 0.09 calc(var(--grass-hue) + var(--hue-shift, 0))); }

main {
  display: grid;
  grid-template-columns: minmax(0, 3fr) minmax(0, 2fr);
  gap: 14px 24px;
  align-items: start;
  max-width: 1400px;
  margin-inline: auto;
  padding: 18px 28px 40px;
}

h1 { font-size: clamp(1.7rem, 3vw, 2.5rem); line-height: 1.1; }
h2 { font: 700 1.3rem/1.2 var(--font-heading); }
h2, p { margin: 0; }

button.small { border: 1px solid var(--line); background: var(--sheet); }
button.small:enabled:hover { border-color: var(--barn); }

hgroup p { font-size: 1rem; line-height: 1.35; color: var(--faint-ink); }

.field, .results { display: grid; grid-template-columns: minmax(0, 1fr); gap: 10px; }

/* These count the standing fences, which a draft hides. */
.drafting :is(.results, .returns) { opacity: 0.55; }

.sharing { padding-top: 10px; color: var(--faint-ink); }

.sheet {
  display: grid;
  grid-template-columns: minmax(0, 1fr);
  gap: 6px;
  padding: 10px 14px;
  border: 1px solid var(--line);
  border-radius: 14px;
  background: var(--sheet);
}

/* The cards stand beside the pasture, and the page widens only as far as the window's height allows,
   so that the pasture and its controls are all in view. */
@media (width >= 1260px) {
  main {
    grid-template-columns: minmax(0, 64fr) minmax(0, 36fr);
    column-gap: 18px;
    max-width: max(1366px, 178vh);
    padding: 12px 20px 40px;
  }

  .field { grid-template-columns: minmax(11rem, 1fr) minmax(0, 4.1fr); grid-template-rows: auto auto 1fr; gap: 8px 10px; }
  .field > * { grid-column: 1 / -1; }
  .field > .goals { grid-area: 2 / 1 / span 2; }
  .field > :is(.caption, .easel) { grid-column: 2; align-self: start; }

  hgroup { display: flex; gap: 20px; align-items: center; }
  h1 { flex: none; font-size: clamp(1.7rem, min(2.2vw, 4vh), 2.6rem); }
  hgroup p { margin: 0; font-size: 0.85rem; }
}

@media (width < 1000px) {
  main { grid-template-columns: minmax(0, 1fr); max-width: 720px; padding: 14px 12px 32px; }
  hgroup p { font-size: 0.9rem; }
}

@media (prefers-reduced-motion: reduce) {
  * { animation: none !important; transition: none !important; }
}
