.marks, .snore { pointer-events: none; }
path { fill: none; stroke-linecap: round; stroke-linejoin: round; }

.anatomy-casing { stroke: #2c1718; stroke-width: 6.5; opacity: 0.7; }
.anatomy { stroke: var(--part); stroke-width: 3.5; }

.named-casing { stroke: #2c1718; stroke-width: 12; }
.named-part { stroke: var(--part); stroke-width: 7.5; }

.heart { fill: #f0508a; stroke: white; stroke-width: 2; animation: pop 0.35s ease-out; }
.ember { fill: #ff9d1f; stroke: #fff3d0; stroke-width: 2; animation: pop 0.35s ease-out; }
.flame { fill: #f4491e; stroke: #ffe9a8; stroke-width: 2.5; }
.casing { stroke: white; stroke-width: 8.5; }
.core { stroke: #e01f1f; stroke-width: 4.5; }
.cold .core { stroke: #2c86e0; stroke-width: 3; }
.flame, .casing, .core { animation: throb 0.35s ease-in-out infinite alternate; }

.daydream { animation: bob 1.2s ease-in-out infinite alternate; }
.bubble, .wisp { fill: white; stroke: var(--kerchief); stroke-width: 2.5; }
.ticking { stroke: #8fd0f0; stroke-width: 3; }

.snore text {
  font: italic 700 40px var(--font-heading);
  fill: white;
  stroke: #39407a;
  stroke-width: 4;
  paint-order: stroke;
  animation: drift 3.6s linear infinite;
}

/* These are their places if nothing is animated. */
.snore text:nth-child(1) { translate: 18px -38px; scale: 0.6; }
.snore text:nth-child(2) { translate: 31px -54px; scale: 0.85; }
.snore text:nth-child(3) { translate: 46px -76px; scale: 1.15; }

@keyframes pop { from { scale: 0; } 70% { scale: 1.5; } }
@keyframes throb { from { scale: 0.9; } to { scale: 1.08; } }
@keyframes bob { from { translate: 0 1.5px; } to { translate: 0 -1.5px; } }

@keyframes drift {
  from { translate: 10px -20px; scale: 0.4; opacity: 0; }
  20%, 70% { opacity: 1; }
  to { translate: 50px -105px; scale: 1.3; opacity: 0; }
}
