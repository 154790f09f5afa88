@import "stet/look";

@palette { color: #3451c7; gray: cool }

:root {
  --font-size: 14px;
  --bezel: light-dark(#232a3b, #434b60);
}

/* Each kind of block, and each part of the effort, has one color wherever it's shown. */
[data-kind="field"] { --kind: light-dark(#64748b, #94a3b8); }
[data-kind="notes"] { --kind: light-dark(#ca8a04, #e3b341); }
[data-kind="button"] { --kind: light-dark(#3b62e0, #7d9bff); }
[data-part="tabs"] { --part: light-dark(#c2410c, #fb923c); }
[data-part="scrolling"] { --part: light-dark(#7c3aed, #b79cff); }
[data-part="pointer"] { --part: light-dark(#0f7f76, #3dd6c3); }
