.easel { position: relative; border-radius: 18px; cursor: pointer; touch-action: pinch-zoom; }
.cursor { display: none; fill: none; stroke: #ffe14d; stroke-width: 6; stroke-linejoin: round; }
.easel:focus-visible .cursor { display: inline; }
