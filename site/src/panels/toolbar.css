.toolbar { display: flex; flex-wrap: wrap; justify-content: center; gap: 0.35rem 0.45rem; }

/* These go over the scene, since a piglet can hang out of it. */
.tools {
  position: relative;
  z-index: 1;
  display: flex;
  align-items: center;
  padding: 0.2rem;
  border-radius: 16px;
  background: linear-gradient(#ffffff10 0 0), var(--backing);
}

.for-piglet { background: var(--kerchief); transition: background 0.2s; }
strong { width: 4.3rem; color: white; text-align: center; }

.tool {
  flex-direction: column;
  gap: 0.15rem;
  width: 3.2rem;
  height: auto;
  padding: 0.45rem 0 0.35rem;
  color: white;
  font-size: 0.65rem;
  white-space: nowrap;
  touch-action: manipulation;
}

.tool:hover:enabled { background: #ffffff26; }
.tool :global(svg) { width: 1.3rem; height: 1.3rem; }

@variant small-toolbar {
  .toolbar { flex-wrap: nowrap; gap: 0.25rem; }
  .tools, .tool { flex: auto; }
  .tool { width: auto; font-size: 0.62rem; }
  strong { display: none; }
}

/* The two rows are low if the pen needs the height. */
@variant two-row-toolbar {
  .toolbar { flex-direction: column; gap: 2px; }

  @variant short {
    .tools { padding: 0; border-radius: 12px; }
    .tool { gap: 0; min-height: 0; padding: 0.15rem 0; line-height: 1.1; }
    .tool :global(svg) { width: 1rem; height: 1rem; }
  }

  .tool { flex: 1; }
}
