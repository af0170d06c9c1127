.legend { display: flex; justify-content: center; gap: 0.7rem; margin: 0.4rem 0; color: #e3cfb8; font-size: 0.75rem; }
span { display: flex; align-items: center; gap: 0.35rem; }
span::before { content: ""; width: 1rem; height: 4px; border-radius: 2px; background: var(--part); }
