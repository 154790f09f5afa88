.monitor {
  container-type: inline-size;
  width: min(100%, max(30rem, (100dvh - 18.5rem) * var(--width) / var(--height)));
  margin-inline: auto;
  border: 8px solid var(--bezel);
  border-radius: 12px;
  background: var(--bezel);
  box-shadow: 0 12px 28px -12px rgb(15 23 42 / 45%);
}

.monitor.recording { border-color: var(--recording); }

/* Everything inside is measured in --px, which is one of the virtual desktop's pixels. */
#desktop {
  --px: calc(100cqw / var(--width));
  --row: calc(var(--row-height) * var(--px));
  position: relative;
  height: calc(var(--height) * var(--px));
  font-size: calc(15 * var(--px));
}

.pane {
  position: absolute;
  left: calc(var(--x) * var(--px));
  top: calc(var(--y) * var(--px));
  width: calc(var(--pane-width) * var(--px));
  height: calc(var(--pane-height) * var(--px));
  background: var(--card);
}

.pane::after { content: ""; position: absolute; inset: 0; border: 1px solid var(--bezel); pointer-events: none; }
.pane.target::after { border: 3px solid var(--primary); }

.pane > header {
  display: flex;
  height: var(--row);
  background: color-mix(in srgb, var(--foreground) 9%, var(--card));
}

.pane :global([role="tablist"]) { gap: 0; margin: 0; padding: 0; overflow: visible; border: 0; box-shadow: none; }

.pane :global([role="tab"]) {
  position: relative;
  flex: none;
  justify-content: center;
  width: calc(var(--tab-width) * var(--px));
  min-width: 0;
  height: var(--row);
  min-height: 0;
  margin: 0;
  padding: 0 0.3em;
  border: 0;
  border-radius: 0;
  font-size: inherit;
  outline-offset: -2px;
}

.pane :global([role="tab"][aria-selected="true"]) {
  background: var(--card);
  box-shadow: inset 0 0.25em var(--primary);
  font-weight: 600;
}

.pane :global(.floating-panel) { font-size: 0.875rem; }
.tab-name { overflow: hidden; text-overflow: ellipsis; }
.tab-name.marked { padding-inline: 0.4em; border-radius: 0.3em; box-shadow: 0 0 0 2px var(--swap); }

.tab-panel { display: block; margin: 0; padding: 0; }

.rows {
  height: calc(var(--visible-rows) * var(--row));
  margin: 0;
  overflow: hidden auto;
  scrollbar-width: thin;
}

/* A block that's being carried out of a tab has to stay in sight when that tab shuts. */
.rows.shut { position: absolute; width: 0; visibility: hidden; }
.rows.shut :global(.lifted) { visibility: visible; }

.playing .rows { scroll-behavior: smooth; }

.rows-below {
  position: absolute;
  right: 0;
  bottom: 0;
  padding: 0 0.6em;
  border-radius: 0.5em 0 0 0;
  background: var(--part);
  color: var(--card);
  font-size: 0.8em;
  font-weight: 600;
  pointer-events: none;
}

.hint { margin: 0; padding: 0.6em; color: var(--muted-foreground); text-align: center; }
