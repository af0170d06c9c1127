/* The page's layouts, and when each applies. A style sheet uses one as `@variant NAME { … }`, which
   the build turns into its media query, and viewport.stet reads the same queries from this file.
   Several layouts can apply at once. test/support/sizes.mjs tries both sides of each size, so change
   that list with these.

   The arrangement goes by rem, so that it makes room for a larger font. The size of words goes by
   px, so that a larger font never brings smaller ones. */

/* Stet's copy of Tailwind is here just for `@variant` and `theme()`, and adds no rules. */
@import "tailwindcss/theme";

@theme reference {
  /* This drops Tailwind's own values. */
  --*: initial;

  --width-phone: 35.5rem;
  --width-narrow: 37.5rem;
  --width-full-toolbar: 43.75rem;
  --width-compact: 56.25rem;
  --width-lantern: 62.5rem;
  --width-two-columns: 68.75rem;

  --height-tiny: 20rem;
  --height-low: 31.25rem;
  --height-phone: 32.5rem;
  --height-short: 47.5rem;

  /* These are the three above of the same names at a font of 16 px, and change with them. */
  --width-narrow-px: 600px;
  --width-compact-px: 900px;
  --height-low-px: 500px;
}

/* The whole page */

/* The gaps close up, and the list of cards is narrower. */
@custom-variant compact {
  @media (width <= theme(--width-compact)), (height <= theme(--height-low)) { @slot; }
}

/* The cards scroll below the pen, which stays in view. */
@custom-variant stacked {
  @media (orientation: portrait), (width < theme(--width-phone)), (height < theme(--height-tiny)) { @slot; }
}

/* The cards get only the height that the pen leaves. This is always stacked too. */
@custom-variant phone {
  @media (width < theme(--width-phone)) { @slot; }
}

/* The window is smaller than a phone's, so the whole page scrolls down. This is always stacked too. */
@custom-variant scrolling {
  @media (height < theme(--height-tiny)), (width < theme(--width-phone)) and (height < theme(--height-phone)) { @slot; }
}

/* The cards and the buttons give up height to the pen. */
@custom-variant short {
  @media (height < theme(--height-short)) { @slot; }
}

/* The yard goes beside the pen, if viewport.stet finds that the window is wide enough too. */
@custom-variant low {
  @media (height <= theme(--height-low)) { @slot; }
}

/* The cards */

/* A large litter's cards take two columns. */
@custom-variant two-columns {
  @media (orientation: landscape) and (width >= theme(--width-two-columns)) and (height >= theme(--height-tiny)) { @slot; }
}

/* A card has a small portrait, with its wishes below. */
@custom-variant small-cards {
  @media (width <= theme(--width-narrow)), (height <= theme(--height-low)),
    (orientation: landscape) and (width <= theme(--width-compact)) { @slot; }
}

/* On a short phone that doesn't scroll, a card is a low strip, with its wishes beside its name. */
@custom-variant strip-cards {
  @media (width < theme(--width-phone)) and (theme(--height-phone) <= height < theme(--height-short)) { @slot; }
}

/* The bars and the lantern */

@custom-variant slim-masthead {
  @media (width <= theme(--width-narrow)) and (height < theme(--height-short)), (height <= theme(--height-low)) { @slot; }
}

/* The buttons under the pen share its width, and leave out the piglet's name. */
@custom-variant small-toolbar {
  @media (width <= theme(--width-full-toolbar)), (height <= theme(--height-low)),
    (orientation: landscape) and (width <= theme(--width-compact)) { @slot; }
}

/* There's room for the lantern beside the caption. */
@custom-variant lantern-room {
  @media (width > theme(--width-lantern)) { @slot; }
}

@custom-variant no-lantern {
  @media (width <= theme(--width-lantern)), (height < theme(--height-tiny)) { @slot; }
}

/* The words */

/* This is small-cards in px. So with a larger font, a small card can have full-sized words. */
@custom-variant small-words {
  @media (width <= theme(--width-narrow-px)), (height <= theme(--height-low-px)),
    (orientation: landscape) and (width <= theme(--width-compact-px)) { @slot; }
}

/* The window is short, but too wide for its width to bring small-words. */
@custom-variant short-with-full-words {
  @media (height < theme(--height-short)) and (width > theme(--width-narrow-px)) { @slot; }
}

/* The caption leaves out the level's title. */
@custom-variant untitled {
  @media (height <= theme(--height-low-px)) { @slot; }
}

/* These go by the size of the caption, the play area or the scene, and not the window's. */

/* Full-sized words get so little width only if the browser's font is large. */
@custom-variant narrow-caption {
  @container (width < 31rem) { @slot; }
}

/* Even in small words, the longest tip takes three lines. */
@custom-variant tiny-caption {
  @container (width < 22rem) { @slot; }
}

/* One row would crowd the buttons under the pen. */
@custom-variant two-row-toolbar {
  @container (width < 27.5rem) { @slot; }
}

/* The names in the pen have grown, to stay readable. */
@custom-variant small-scene {
  @container (width < 600px) or (height < 420px) { @slot; }
}
