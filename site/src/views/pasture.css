.pasture { display: block; width: 100%; border-radius: 18px; background: #e6d5a8; user-select: none; }
.sign rect { fill: var(--barn); stroke: #fff8e8; stroke-width: 1.5; }
.sign text { fill: white; font-size: 15px; font-weight: 700; text-anchor: middle; }
