header { display: flex; align-items: center; gap: 0.25rem; padding: 0.6rem min(1.5rem, 2.5vw); }
header :global(.portrait) { flex: none; width: 2.2rem; height: 2.2rem; }

h1 { flex: 1; margin: 0 0.3rem; color: #fff3dc; font-size: min(1.35rem, 4.4vw); white-space: nowrap; }

/* These go over the scene, since a piglet can hang out of it. */
button { position: relative; z-index: 1; background: linear-gradient(#ffffff1a 0 0), var(--backing); color: #fff3dc; }
button:not(:hover) { border-color: transparent; background: var(--backing); box-shadow: none; }

@variant slim-masthead {
  header { min-height: 2.75rem; padding-block: 0; }
}
