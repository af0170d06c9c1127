.actor, .tag { cursor: grab; transition: translate 0.2s ease-out, scale 0.2s; }
.perching { transition: translate 0.2s ease-out; }
.turning { transition: transform 0.22s ease-out; }
.rolling { transition: scale 0.22s ease-in-out; }
.rolled { scale: 1 -1; }

.actor:is(.clambering, .carried) { scale: 1.04; filter: drop-shadow(0 14px 7px #1a0f0a99); }
.actor.clambering { opacity: 0.92; }
.carried { cursor: grabbing; transition: scale 0.2s; }

.stall { fill: transparent; cursor: grab; }
.stall.vacant { display: none; }
.stall.selected { fill: #ffffff14; }

.name {
  font: 700 max(17px, var(--readable)) var(--font-sans);
  text-anchor: middle;
  dominant-baseline: central;
  fill: white;
  stroke: var(--kerchief);
  stroke-width: 7;
  stroke-linejoin: round;
  paint-order: stroke;
}

.outside .name { translate: 0 41px; font-size: max(14.5px, var(--readable)); stroke-width: 6; }

/* A name that has grown is set tighter, to leave the marks beside it in view. */
@variant small-scene {
  .tag:not(.outside) .name { font-stretch: condensed; letter-spacing: min(0px, (17px - var(--readable)) / 6); }
}

/* A cross piglet shoves toward the edge that bothers it. */
.fidget.cross { animation: shove 1.3s ease-in-out infinite; }
.fidget.asleep { animation: breathe 3.6s ease-in-out infinite; }
.actor:nth-child(odd) .asleep { animation-delay: 1.8s; }
.faded { opacity: 0; transition: opacity 1.5s; }

@keyframes shove {
  0%, 20%, 40%, 60% { translate: 0 0; rotate: 0deg; }
  10%, 50% { translate: var(--shove-x) var(--shove-y); rotate: 1.5deg; }
  30% { translate: var(--shove-x) var(--shove-y); rotate: -1.5deg; }
}

@keyframes breathe { 45% { scale: 1.035; } }
