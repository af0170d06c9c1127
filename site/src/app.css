.barn { display: flex; flex-direction: column; height: 100dvh; overflow: clip; isolation: isolate; }

/* What keeps a piglet from showing through a button. Nobody hangs out of a heap that's asleep. */
.barn { --backing: #2f201c; }
.barn.moonlit { --backing: transparent; }

main {
  display: flex;
  flex: 1;
  justify-content: center;
  gap: 1.5rem;
  min-height: 0;
  padding: 0 1.5rem 1rem;
}

.play { display: flex; flex: 1; flex-direction: column; gap: 0.5rem; min-width: 0; max-width: max(105dvh, 44rem); container-type: inline-size; }
.scene { position: relative; flex: 1; min-height: 0; container-type: size; }
aside { display: flex; flex-direction: column; justify-content: center; min-height: 0; }

/* The arrangement goes by the window's size in rem, so it makes room for a larger font. The size of
   words goes by pixels, so that a larger font never brings smaller ones. */
@media (max-width: 56.25rem), (max-height: 31.25rem) {
  main { gap: 0.25rem; padding: 0 0.25rem 0.25rem; }
  .play { gap: 0; }
}

/* On a tall screen the cards scroll below the pen, which stays in view. */
@media (orientation: portrait), (width < 35.5rem), (height < 20rem) {
  main { flex-direction: column; gap: 0.15rem; padding: 0; }
  .play { max-width: none; padding: 0 0.4rem; gap: 0.25rem; }
  aside { height: 34dvh; }
}

/* On a phone they get what a scene as wide as the screen leaves, and at least enough for one card. */
@media (width < 35.5rem) {
  aside { height: clamp(var(--one-card, 11rem), 100dvh - 12rem - 88vw, 34dvh); }
}

@media (height < 47.5rem) {
  aside { --one-card: 7.75rem; }
}

/* Here a card's words are full-sized. */
@media (height < 47.5rem) and (width > 600px) {
  aside { --one-card: 9rem; }
}

/* A window that's smaller than a phone's scrolls down, as cards.css and cards.stet also know. The
   scene fits in it, with room at its sides for a finger to scroll by. */
@media (height < 20rem), (width < 35.5rem) and (height < 32.5rem) {
  .barn, aside { height: auto; }
  .scene { flex: none; height: min(100dvh - 0.5rem, 90vw); margin-inline: 1rem; }
}
