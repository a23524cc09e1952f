.definitions { position: absolute; width: 0; height: 0; }
.shadow { fill: #1d2b1426; }
.legs { stroke: var(--legs); stroke-width: 2.6; stroke-linecap: round; }
.wool { fill: var(--wool); stroke: var(--wool-edge); stroke-width: 1.1; stroke-linejoin: round; }
.face { fill: var(--face); stroke: var(--wool-edge); stroke-width: 0.9; }
.eyes { stroke: var(--eyes); stroke-width: 2.1; stroke-linecap: round; }
.bell { fill: #ffd23c; stroke: #5d3a1c; }

.sign rect { fill: var(--barn); stroke: #fff8e8; stroke-width: 1.5; }
.sign text { fill: white; font-size: 15px; font-weight: 700; text-anchor: middle; }
