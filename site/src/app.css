.barn { display: flex; flex-direction: column; height: 100dvh; overflow: clip; }

main { display: flex; flex: 1; gap: 1.5rem; min-height: 0; padding: 0 1.5rem 1rem; }

.play { display: flex; flex: 1; flex-direction: column; gap: 0.5rem; min-width: 0; }
.scene { position: relative; flex: 1; min-height: 0; }
