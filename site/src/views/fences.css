.rails { fill: none; stroke-linecap: round; }
.track { stroke: #e6d5a8; stroke-width: 12; translate: 0 -2px; }
.lower { stroke: #5d3a1c; stroke-width: 4; }
.upper { stroke: #96602c; stroke-width: 3; translate: 0 -6px; }
.posts { fill: #e0ab66; stroke: #5d3a1c; stroke-width: 1.4; stroke-linejoin: round; }
