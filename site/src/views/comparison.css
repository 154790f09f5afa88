h2 { font-size: 1.5rem; }

.layout-cards {
  --bar-height: 0.6rem;
  display: grid;
  grid-template-columns: repeat(auto-fill, minmax(18rem, 1fr));
  gap: 1rem;
  padding: 0;
}

.card { display: grid; grid-template-rows: auto auto 1fr; gap: 0.5rem; margin: 0; padding: 0.9rem; overflow-wrap: anywhere; }
.card > *, .standing p { margin: 0; }
.card > .spread { margin-top: 0.4rem; }
.card.best { border-color: var(--swap); box-shadow: 0 0 0 1px var(--swap); }
.breaks { font-size: 0.85rem; }
.card strong { font-size: 1.4rem; letter-spacing: -0.02em; line-height: 1.1; }

.thumbnail {
  width: 100%;
  height: auto;
  padding: 4px;
  border-radius: 8px;
  background: var(--bezel);
  font-size: 20px;
}

text { fill: #232a3b; }
