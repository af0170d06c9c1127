.caption { position: relative; z-index: 1; text-align: center; container-type: inline-size; }
p, h2 { margin: 0; }

.tally { color: #e6b964; font-size: 0.72rem; letter-spacing: 0.09em; text-transform: uppercase; }
h2 { color: #fff3dc; font: 700 2rem/1.2 var(--font-heading); }

/* The height is fixed, so that the pen doesn't shift under the pointer when the words change. */
.message {
  display: flex;
  align-items: center;
  justify-content: center;
  gap: 1em;
  height: max(2.8em, var(--control-height));
  color: #e3cfb8;
  font-size: 1rem;
  line-height: 1.25;
}

.goodnight { color: #dfe4ff; font: italic 1.15em var(--font-heading); }

.advice, .prompt { color: #ffe39a; font-weight: 600; }

.complaint { padding: 0.3em 0.9em; border-radius: 1em; background: #fffaee; color: #3d2a22; }
b { color: var(--kerchief); }

@variant narrow-caption {
  .message { height: 3.8em; }
}

@variant small-words {
  .tally { font-size: 0.62rem; }
  h2 { font-size: 1.3rem; }
  .message { height: max(2.8em, var(--control-height)); font-size: 0.85rem; }

  @variant tiny-caption {
    .message { height: 3.8em; font-size: 0.75rem; }
  }
}

@variant untitled {
  h2 { display: none; }
}

/* This keeps a long line clear of the lantern. */
@variant lantern-room {
  .message { padding-inline: 5.5rem; text-wrap: balance; }
}
