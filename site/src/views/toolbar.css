.bar { container-type: inline-size; display: flex; flex-wrap: wrap; align-items: center; gap: 0.4rem; }
.bar > :global(button) { border: 1px solid var(--border); background: var(--card); }
.bar > :global(button:hover) { border-color: var(--input); }
.frame-icon { width: 1.2rem; height: 1rem; fill: none; stroke: currentColor; stroke-width: 60; stroke-linejoin: round; }
.note { margin-inline-end: auto; }

@container (width < 50rem) {
  .note { display: none; }
}
