.barn { display: flex; flex-direction: column; height: 100dvh; overflow: clip; isolation: isolate; }

main {
  display: flex;
  flex: 1;
  justify-content: center;
  gap: 1.5rem;
  min-height: 0;
  padding: 0 1.5rem 1rem;
}

.play { display: flex; flex: 1; flex-direction: column; gap: 0.5rem; min-width: 0; max-width: max(105dvh, 44rem); }
.scene { position: relative; flex: 1; min-height: 0; }
aside { display: flex; flex-direction: column; justify-content: center; min-height: 0; }

/* On a tall screen the cards scroll below the pen, which stays in view. */
@media (orientation: portrait) {
  main { flex-direction: column; gap: 0.15rem; padding: 0; }
  .play { max-width: none; padding: 0 0.4rem; gap: 0.25rem; }
  aside { height: 34dvh; }
}

@media (orientation: landscape) and (max-height: 500px) {
  main { gap: 0.25rem; padding: 0 0.25rem 0.25rem; }
  .play { gap: 0; }
}
