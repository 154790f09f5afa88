.block-button {
  display: grid;
  grid-template-columns: minmax(0, 1fr);
  width: 100%;
  min-height: 0;
  padding: 0;
  font-size: inherit;
  outline-offset: -2px;
  cursor: pointer;
}

.block-button:hover :global(.face) { --kind: var(--recording); }
.block-button:active { scale: 0.985; }

.fields { display: flex; flex-wrap: wrap; align-items: center; gap: 0.5rem; }
.fields .name { flex: 1; width: auto; min-width: 8rem; }
.fields label { display: flex; align-items: center; gap: 0.4rem; font-weight: 400; }
.fields label input { width: 4rem; text-align: end; }

.recorded { gap: 0.35rem; }

.recorded > :global(.sortable-row) {
  gap: 0.1rem;
  padding: 0.2rem 0.1rem;
  border: 1px solid var(--border);
  border-radius: 0.45rem;
  background: var(--card);
}
