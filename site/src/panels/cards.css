ul { margin: 0; padding: 0; list-style: none; }

.cards {
  display: grid;
  align-content: safe center;
  gap: 0.55rem;
  width: 20rem;
  padding: 0.5rem;
  overflow-y: auto;
  scroll-padding: 0.5rem;
}

.wish-card {
  position: relative;
  display: grid;
  grid-template: min-content auto / auto 1fr;
  gap: 0.1rem 0.6rem;
  margin: 0;
  padding: 0.55rem 0.6rem;
  border-radius: 12px;
  background: #f1e2c6;
  color: #3d2a22;
  box-shadow: 0 3px 8px #0006;
  transition: box-shadow 0.15s, background 0.15s;
}

.wish-card:has([aria-pressed="true"]) {
  background: #fffaee;
  box-shadow: 0 0 0 3px var(--kerchief), 0 0 0 5px #fffaee;
}

.wish-card :global(.portrait) { grid-row: span 2; width: 3.5rem; height: 3.5rem; }

/* A badge takes no room, so the cards keep their places when one comes or goes. */
.wish-card :global(.badge-icon) { position: absolute; top: 0.15rem; right: 0.15rem; width: 1.9rem; pointer-events: none; }

button { justify-self: start; color: var(--kerchief); font: 700 1.1rem/1.25 var(--font-heading); }

/* This makes the whole card a part of its button. */
button::after { content: ""; position: absolute; inset: 0; }

.wish, .easygoing { display: flex; gap: 0.35rem; margin: 0.15rem 0 0; font-size: 0.875rem; line-height: 1.2; }
.easygoing { color: #6d5748; font-style: italic; }
small { color: inherit; font-size: inherit; white-space: nowrap; }

.names-selected { border-radius: 0.6em; background: #ffe27a; box-shadow: 0 0 0 1px #ffe27a; text-decoration: underline; }

.verdict {
  display: grid;
  flex: none;
  place-content: center;
  width: 1.15em;
  height: 1.15em;
  border-radius: 50%;
  color: white;
}

.verdict :global(svg) { width: 0.8em; height: 0.8em; stroke-width: 4; }
.waiting .verdict { border: 2px solid #b39c7c; }
.granted .verdict { background: #2f7d46; }
.broken .verdict { background: #c22f28; }
.broken { color: #a51f1a; }

@variant two-columns {
  .cards:has(> :nth-child(6)) { grid-template-columns: 1fr 1fr; width: 29rem; }
  .cards:has(> :nth-child(6)) .wish-card { align-items: center; }
  .cards:has(> :nth-child(6)) :global(.portrait) { grid-row: 1; width: 2.6rem; height: 2.6rem; }
  .cards:has(> :nth-child(6)) ul { grid-column: span 2; align-self: start; }
}

@variant compact {
  .cards { width: clamp(15rem, 33vw, 17.5rem); }
}

@variant stacked {
  .cards { grid-template-columns: repeat(auto-fit, minmax(min(15rem, 45%), 1fr)); width: auto; }

  /* The fade shows that there are more cards below. */
  .cards:has(> :nth-child(5)) {
    padding-bottom: 1.5rem;
    scroll-padding-bottom: 1.5rem;
    mask-image: linear-gradient(to top, transparent, black 1.75rem);
  }
}

@variant small-cards {
  .wish-card { align-items: center; gap: 0 0.3rem; padding: 0.25rem 0.45rem 0.4rem; }
  .wish-card :global(.portrait) { grid-row: 1; width: 1.7rem; height: 1.7rem; }
  .wish-card ul { grid-column: span 2; align-self: start; }
}

/* This is apart from small-cards, since a larger font shrinks a card but must not shrink its words. */
@variant small-words {
  button { font-size: 1rem; }
  .wish, .easygoing { font-size: 0.75rem; }
}

@variant strip-cards {
  .cards { grid-template-columns: 1fr; }
  .wish-card { grid-template: auto / auto 4.5rem 1fr; padding-block: 0.15rem 0.3rem; }
  .wish-card ul { grid-column: auto; align-self: center; }
  .wish-card :global(.badge-icon) { top: 0; left: 0; width: 1.65rem; }
}

/* Here the page scrolls, and the list doesn't. */
@variant scrolling {
  .cards:has(> :nth-child(5)) { padding-bottom: 0.5rem; mask-image: none; }
}
