/* How long one of the scene's units is on the screen. */
@property --unit { syntax: "<length>"; inherits: false; initial-value: 1px; }

.stage {
  --unit: min(100cqw / var(--units-wide), 100cqh / var(--units-high));

  /* What's drawn at 10.2 px, so long as names side by side still fit. tan(atan2()) divides lengths. */
  --readable: min(10.2px * tan(atan2(1px, var(--unit))), 24.5px);

  position: absolute;
  width: 100%;
  height: 100%;
  overflow: visible;
  touch-action: none;
  -webkit-user-select: none;
  user-select: none;
  transition: transform 0.25s;
}

/* The view closes in on a sleeping heap, which a stray tap can't wake. */
.hushed { transform: translateY(9%) scale(1.08); transition-duration: 2.5s; pointer-events: none; }
.hushed.yard-beside { transform: translateX(12%) scale(1.08); }

.footprint { fill: #fffbe699; stroke: #fffbe6; stroke-width: 3; pointer-events: none; }
.footprint.blocked { fill: #e0403a44; stroke: #ff7a6b; stroke-dasharray: 7 7; }
