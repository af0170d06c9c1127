.pen { pointer-events: none; }
path { fill: none; stroke-linecap: round; stroke-linejoin: round; }

.bedding { fill: #dcae52; }
.stalks { stroke-width: 2; }
.spilled { stroke: #c79a48; opacity: 0.3; }
.shaded { stroke: #c2923a; }
.pale { stroke: #f0cd7a; }
.grid { stroke: #8a5f22; stroke-width: 2.5; opacity: 0.75; }

.rails { stroke: #5c3a20; stroke-width: 11; }
.rails.shadow { stroke: #1a0f0a; stroke-width: 18; opacity: 0.25; translate: 0 4px; }
.rails.grain { stroke: #9a6838; stroke-width: 6; }
.post { fill: #c4935c; stroke: #5c3a20; stroke-width: 2.5; }
.rings { fill: none; stroke: #9a6838; stroke-width: 1.2; }
