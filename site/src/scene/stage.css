.stage { display: block; width: 100%; height: 100%; overflow: visible; user-select: none; }

.actor { transition: translate 0.2s ease-out; }
.turning { transition: transform 0.22s ease-out; }
.rolling { transition: scale 0.22s ease-in-out; }
.rolled { scale: 1 -1; }

.name {
  font: 700 18px var(--font-sans);
  text-anchor: middle;
  dominant-baseline: central;
  fill: white;
  stroke: var(--kerchief);
  stroke-width: 8;
  stroke-linejoin: round;
  paint-order: stroke;
}

.outside .name { translate: 0 43px; scale: 0.8; }
