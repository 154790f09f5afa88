@import "stet/look";

@palette { color: #3451c7; gray: cool }

:root {
  --font-size: 14px;
  --swap: light-dark(#16a34a, #4ade80);
  --recording: #dc2626;
  --bezel: light-dark(#232a3b, #434b60);
}

/* Each kind of block, and each part of the effort, has one color wherever it's shown. */
[data-kind="field"] { --kind: light-dark(#64748b, #94a3b8); }
[data-kind="notes"] { --kind: light-dark(#ca8a04, #e3b341); }
[data-kind="button"] { --kind: light-dark(#3b62e0, #7d9bff); }
[data-part="tabs"] { --part: light-dark(#c2410c, #fb923c); }
[data-part="scrolling"] { --part: light-dark(#7c3aed, #b79cff); }
[data-part="pointer"] { --part: light-dark(#0f7f76, #3dd6c3); }

/* The side panels share these. */
.panel { display: grid; grid-template-columns: minmax(0, 1fr); gap: 0.6rem; }
.panel > header { display: flex; align-items: center; justify-content: space-between; min-height: 2rem; }
.panel h2 { margin: 0; font-size: 0.95rem; }
.panel p { margin: 0; }
.note { color: var(--muted-foreground); font-size: 0.8rem; font-weight: 400; }
.counts { display: inline-flex; flex-wrap: wrap; gap: 0 0.6rem; vertical-align: middle; }
.spread { display: flex; align-items: center; justify-content: space-between; gap: 0.5rem; }
.tiles { display: grid; grid-template-columns: minmax(0, 1fr); gap: 0.4rem; margin: 0; padding: 0; list-style: none; }

.tiles > li {
  margin: 0;
  border: 1px solid var(--border);
  border-radius: var(--radius);
  background: var(--card);
  overflow-wrap: anywhere;
}

/* This is the card under the desktop. */
.strip { margin: 0; padding: 0.6rem 0.75rem; border: 1px solid var(--border); border-radius: 12px; background: var(--card); }
