.effort-bar {
  display: flex;
  height: var(--bar-height, 0.3rem);
  overflow: hidden;
  border-radius: 1rem;
  background: color-mix(in srgb, var(--foreground) 8%, transparent);
}

.effort-bar span { background: var(--part); transition: width 0.3s; }

.count {
  display: inline-flex;
  align-items: center;
  gap: 0.2em;
  color: var(--part);
  font-size: 0.78rem;
  font-weight: 600;
  font-variant-numeric: tabular-nums;
}

.count :global(svg) { width: 1.1em; height: 1.1em; }
