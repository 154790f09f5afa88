/* With its margins, a face is exactly as high as the replay takes it to be. */
.face {
  display: flex;
  align-items: center;
  justify-content: space-between;
  gap: 0.5em;
  height: calc(var(--rows) * var(--row) - 6 * var(--px));
  margin: calc(3 * var(--px)) calc(8 * var(--px));
  padding: 0 0.7em;
  overflow: hidden;
  border: 1px solid color-mix(in srgb, var(--kind) 30%, var(--card));
  border-radius: 0.4em;
  background: color-mix(in srgb, var(--kind) 8%, var(--card));
  color: var(--foreground);
  line-height: 1.4;
  text-align: start;
  white-space: nowrap;
}

.face[data-kind="notes"] {
  flex-direction: column;
  align-items: stretch;
  justify-content: start;
  gap: 0.2em;
  padding-top: 0.45em;
}

.face[data-kind="button"] { background: color-mix(in srgb, var(--kind) 18%, var(--card)); }
.face[data-kind="notes"] .example { white-space: pre-line; }

.title { display: flex; align-items: center; gap: 0.45em; min-width: 0; font-weight: 600; }
.title :global(svg) { flex: none; width: 1.05em; height: 1.05em; color: var(--kind); }
.uses { color: var(--muted-foreground); font-size: 0.8em; font-weight: 400; }
.mark { --kind: var(--primary-text); display: flex; flex: none; align-items: center; gap: 0.2em; color: var(--kind); }
.mark.broken { --kind: var(--destructive); }
.mark:has(.group-name) { flex: 0 100 auto; min-width: 1.05em; }
.group-name { font-size: 0.8em; font-weight: 400; }
.block-name, .group-name, .example { overflow: hidden; text-overflow: ellipsis; }
.example { flex-shrink: 1000; color: var(--muted-foreground); font-weight: 400; }
.face.marked { border-color: var(--swap); box-shadow: 0 0 0 2px var(--swap); --kind: var(--swap); }
