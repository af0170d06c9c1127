.barn { display: flex; flex-direction: column; height: 100dvh; overflow: clip; isolation: isolate; }

/* What keeps a piglet from showing through a button. Nobody hangs out of a heap that's asleep. */
.barn { --backing: #2f201c; }
.barn.moonlit { --backing: transparent; }

main {
  display: flex;
  flex: 1;
  justify-content: center;
  gap: 1.5rem;
  min-height: 0;
  padding: 0 1.5rem 1rem;
}

.play { display: flex; flex: 1; flex-direction: column; gap: 0.5rem; min-width: 0; max-width: max(105dvh, 44rem); container-type: inline-size; }
.scene { position: relative; flex: 1; min-height: 0; container-type: size; }
aside { display: flex; flex-direction: column; justify-content: center; min-height: 0; }

/* site/layouts.css says when each of these applies. */
@variant compact {
  main { gap: 0.25rem; padding: 0 0.25rem 0.25rem; }
  .play { gap: 0; }
}

@variant stacked {
  main { flex-direction: column; gap: 0.15rem; padding: 0; }
  .play { max-width: none; padding: 0 0.4rem; gap: 0.25rem; }
  aside { height: 34dvh; }
}

/* The cards get what a scene as wide as the screen leaves, and at least enough for one card. */
@variant phone {
  aside { height: clamp(var(--one-card, 11rem), 100dvh - 12rem - 88vw, 34dvh); }
}

@variant short {
  aside { --one-card: 7.75rem; }
}

@variant short-with-full-words {
  aside { --one-card: 9rem; }
}

/* The scene fits in the window, with room at its sides for a finger to scroll by. */
@variant scrolling {
  .barn, aside { height: auto; }
  .scene { flex: none; height: min(100dvh - 0.5rem, 90vw); margin-inline: 1rem; }
}
