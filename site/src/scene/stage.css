.stage {
  position: absolute;
  width: 100%;
  height: 100%;
  overflow: visible;
  touch-action: none;
  -webkit-user-select: none;
  user-select: none;
  transition: transform 0.25s;
}

/* The view closes in on a sleeping heap, which a stray tap can't wake. */
.hushed { transform: translateY(9%) scale(1.08); transition-duration: 2.5s; pointer-events: none; }

.footprint { fill: #fffbe699; stroke: #fffbe6; stroke-width: 3; pointer-events: none; }
.footprint.blocked { fill: #e0403a66; stroke: #ff7a6b; stroke-dasharray: 7 7; }
