section { --bar-height: 0.6rem; }
#effort { font-size: 1.9rem; letter-spacing: -0.03em; line-height: 1.2; white-space: nowrap; }
.spread { flex-wrap: wrap; row-gap: 0; }
.parts { display: grid; gap: 0.3rem; margin: 0; padding: 0; font-variant-numeric: tabular-nums; }
.parts li { display: flex; align-items: center; gap: 0.5rem; margin: 0; }
.parts :global(svg), .parts b { color: var(--part); }
.amount { flex: 1; }
