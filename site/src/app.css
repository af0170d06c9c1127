.barn { display: flex; flex-direction: column; height: 100dvh; overflow: clip; isolation: isolate; }

main {
  display: flex;
  flex: 1;
  justify-content: center;
  gap: 1.5rem;
  min-height: 0;
  padding: 0 1.5rem 1rem;
}

.play { display: flex; flex: 1; flex-direction: column; gap: 0.5rem; min-width: 0; max-width: max(105dvh, 44rem); }
.scene { position: relative; flex: 1; min-height: 0; }
aside { display: flex; flex-direction: column; justify-content: center; min-height: 0; }
