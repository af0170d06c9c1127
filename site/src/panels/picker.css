.picker { width: min(46rem, 100vw - 1.5rem); max-width: none; }

.choices { display: grid; grid-template-columns: repeat(auto-fill, minmax(clamp(9rem, 45%, 13rem), 1fr)); gap: 0.5rem; }

.choice {
  display: flex;
  align-items: center;
  justify-content: start;
  gap: 0.6rem;
  padding: 0.55rem 0.6rem;
  border-radius: 12px;
  background: #ffffff0f;
  line-height: 1.25;
  text-align: start;
}

.choice:hover { background: #ffffff22; }
.choice[aria-current="true"] { box-shadow: inset 0 0 0 2px #e6b964; }
small { display: block; color: #c4b09c; }

.moon {
  display: grid;
  flex: none;
  place-content: center;
  width: 2.1rem;
  height: 2.1rem;
  border-radius: 50%;
  background: #00000055;
  font-weight: 700;
}

.finished .moon { background: #ffe39a; color: #3d2a22; box-shadow: 0 0 12px #ffe39a88; }

.sizes { display: flex; gap: 0.5rem; }
.sizes button { flex: 1; }
