.easel { position: relative; border-radius: 18px; cursor: pointer; touch-action: pinch-zoom; }
.cursor { display: none; fill: none; stroke: #ffe14d; stroke-width: 6; stroke-linejoin: round; }

/* The yellow shows on dark grass, and its dark edge on pale. */
.easel:focus-visible .cursor {
  display: inline;
  filter: drop-shadow(0 0 1px var(--ink)) drop-shadow(0 0 1px var(--ink)) drop-shadow(0 0 1px var(--ink));
}
