div { position: fixed; inset: 0; transition: opacity 2.5s; }

.backdrop {
  z-index: -1;
  background:
    repeating-linear-gradient(90deg, #00000038 0 3px, #ffffff06 3px 5px, transparent 5px 130px),
    repeating-linear-gradient(90deg, transparent 0 130px, #00000014 130px 260px, #ffffff04 260px 390px),
    #2a1c1a;
}

.lamplight {
  background:
    radial-gradient(circle at 4.2rem 7.4rem, #ffc25c44, transparent 14rem),
    radial-gradient(ellipse 60% 70% at 38% 50%, #e08a3055, transparent);
}

.moonlight { background: radial-gradient(ellipse 60% 70% at 38% 50%, #3d4a8ccc, #11142ee0); opacity: 0; }
.lights-out .lamplight { opacity: 0; }
.lights-out .moonlight { opacity: 1; }

.lantern { position: fixed; top: 4rem; left: 2rem; width: 4.4rem; stroke-linejoin: round; }
.wire { fill: none; stroke: #17100e; stroke-width: 3.5; }
.tin { fill: #8f3a2c; stroke: #17100e; stroke-width: 3; }
.glass { fill: #ffcf70; opacity: 0.8; transition: opacity 2.5s; }

.wick {
  fill: #fffbe8;
  transform-origin: 0 28px;
  transition: opacity 1.5s;
  animation: flicker 0.9s ease-in-out infinite alternate;
}

.lights-out .glass { opacity: 0.12; }
.lights-out .wick { opacity: 0; }

@keyframes flicker { to { transform: scale(0.9, 1.1) skewX(4deg); } }

@variant no-lantern {
  .lantern { display: none; }
}
