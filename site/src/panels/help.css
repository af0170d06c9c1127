.help { width: min(42rem, 100vw - 1.5rem); max-width: none; }

.diagram { padding: 0.6rem; border-radius: 12px; background: #4a342a; }
svg { display: block; width: min(100%, 30rem); margin: auto; }
text { fill: #f1e2c6; font-size: 22px; text-anchor: middle; }

.meanings { display: grid; grid-template-columns: 2fr 3fr; gap: 0.4rem 1rem; }
dt { color: #e6b964; font-weight: 700; }
dd { margin: 0; }

.dream, .explained { display: flex; align-items: center; gap: 0.75rem; }
.dream svg, .explained :global(svg) { flex: none; width: 3.25rem; margin: 0; }
