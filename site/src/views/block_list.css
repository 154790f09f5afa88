.blocks { display: flex; flex-direction: column; gap: 0; min-height: 100%; margin: 0; padding: 0; }

.blocks > :global(.sortable-row:not(.lifted)) { position: relative; }
.blocks > :global(.sortable-gap) { flex: none; margin: 0; }

/* A block that's let go won't land in this gap. It keeps its height, which the board counts on. */
.astray > :global(.sortable-gap) { visibility: hidden; }

.blocks > :global(.sortable-row) {
  display: flow-root;
  flex: none;
  min-height: 0;
  margin: 0;
  padding: 0;
  border: 0;
  background: none;
  cursor: grab;
}

/* The whole block can be dragged, so its handle shows only on demand, in place of its icon. */
.blocks > :global(li > button) {
  position: absolute;
  z-index: 1;
  inset: calc(5 * var(--px)) auto calc(5 * var(--px)) calc(10 * var(--px));
  width: 1.85em;
  min-width: 0;
  height: auto;
  min-height: 0;
  margin: 0;
  padding: 0;
  border: solid var(--card);
  border-width: calc(6 * var(--px)) calc(8 * var(--px));
  border-radius: 0.3em;
  background-color: var(--card);
  background-size: 50% calc(6.5 * var(--px));
  font-size: inherit;
  opacity: 0;
}

.invitation {
  position: absolute;
  inset: var(--row) 0 0;
  display: grid;
  place-content: center;
  justify-items: center;
  gap: 0.6em;
  overflow: hidden;
  text-align: center;
}

.invitation button { z-index: 1; }

.tools {
  position: absolute;
  top: calc(6 * var(--px));
  right: calc(11 * var(--px));
  display: flex;
  border-radius: 0.3em;
  background: var(--card);
  box-shadow: 0 0 0 1px var(--border);
  opacity: 0;
}

.blocks > :global(li:is(:hover, :focus-within) > button),
.blocks > :global(li:is(:hover, :focus-within)) .tools,
.tray .tools { opacity: 1; }

/* A finger can't hover, and mustn't hit a button that it can't see. */
@media (hover: none) and (pointer: coarse) {
  .tools { opacity: 1; }
}

.tools button {
  display: grid;
  place-items: center;
  width: calc(30 * var(--px));
  height: calc(28 * var(--px));
  min-height: 0;
  color: var(--muted-foreground);
  cursor: pointer;
}

.tools button:hover { color: var(--primary-text); }

.tray {
  --px: 0.9px;
  --row: 36px;
  display: grid;
  grid-template-columns: minmax(0, 1fr);
  min-height: 4rem;
  padding-block: 0.3rem;
  border: 1px dashed var(--input);
  border-radius: var(--radius);
}

.tray.target { border-color: var(--primary); box-shadow: 0 0 0 1px var(--primary); }
.tray > :global(*) { grid-area: 1 / 1; }
.tray .note { align-self: center; padding-inline: 1rem; text-align: center; }

.tray :global(.face) {
  flex-direction: row;
  align-items: center;
  max-height: calc(34 * var(--px));
  padding: 0 3.7rem 0 0.5rem;
}

.tray :global(.example) { display: none; }
