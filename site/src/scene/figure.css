path { stroke-linecap: round; stroke-linejoin: round; }

.outline { stroke: var(--outline); stroke-width: 6; }
.skin { fill: var(--skin); }
.part { fill: var(--skin); stroke: var(--outline); stroke-width: 3; }
.ear { fill: var(--shade); }
.nose { fill: #f5959d; }
.belly { fill: color-mix(in srgb, var(--skin) 35%, #fff0e6); }
.cheek { fill: #f2707f; opacity: 0.45; }
.kerchief { fill: var(--kerchief); stroke: var(--outline); stroke-width: 2.5; }
.trotter { fill: #6e4540; stroke: var(--outline); stroke-width: 2.5; }
.pupil { fill: #2c1718; }
.glint { fill: white; }
.tail { fill: none; stroke: color-mix(in srgb, var(--skin) 80%, var(--outline)); stroke-width: 5; }
.sheen { fill: none; stroke: white; stroke-width: 6; opacity: 0.25; }
.crease { fill: none; stroke: var(--outline); stroke-width: 2.5; opacity: 0.3; }
.nostrils { stroke: #8c3b47; stroke-width: 5; }
.line { fill: none; stroke: #2c1718; stroke-width: 3; }
.markings { fill: var(--marking); }
.stripes, .freckles { fill: none; stroke: var(--marking); stroke-width: 7; }

.curling { transition: rotate 0.22s ease-out; }
.curled .curling { rotate: -60deg; }
.curled .fold { display: none; }

.shut-eyes, .scowl, .cross .smile, :is(.content, .asleep) .open-eyes { display: none; }
.cross .scowl, :is(.content, .asleep) .shut-eyes { display: inline; }

.head { transform-origin: 60px 0; }
.tail { transform-origin: -126px -6px; }

.awake .tail { animation: wag 0.5s ease-in-out infinite alternate; }
.cross .leg { animation: wag 0.2s ease-in-out infinite alternate; }
.sore-head .head, .sore-rump .hind { animation: flinch 1.3s ease-in-out infinite; }

@keyframes wag { from { transform: rotate(-13deg); } to { transform: rotate(13deg); } }

@keyframes flinch {
  0%, 60% { transform: none; }
  10%, 30%, 50% { transform: rotate(-5deg); }
  20%, 40% { transform: rotate(5deg); }
}
