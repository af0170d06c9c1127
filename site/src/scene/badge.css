.wearing { pointer-events: none; }

.disk { fill: var(--kerchief); stroke: white; stroke-width: 3; }
.star { fill: #ffd83d; stroke: var(--outline); stroke-width: 3; stroke-linejoin: round; }
.disk + .pin { fill: white; }
.star + path { fill: var(--outline); }
