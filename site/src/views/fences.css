.rails { fill: none; stroke-linecap: round; }
.track { stroke: #e6d5a8; stroke-width: 12; translate: 0 -2px; }
.lower { stroke: #5d3a1c; stroke-width: 4; }
.upper { stroke: #96602c; stroke-width: 3; translate: 0 -6px; }
.post { fill: #e0ab66; stroke: #5d3a1c; stroke-width: 1.4; stroke-linejoin: round; }
.legs, .eyes { fill: none; stroke: #3a2210; stroke-width: 1.5; stroke-linecap: round; stroke-linejoin: round; }

.built .rails { animation: appear 0.35s; }
.falling { animation: appear 0.2s reverse forwards; }

@keyframes appear { from { opacity: 0; } }
