.requirement {
  display: grid;
  grid-template-columns: auto minmax(0, 1fr) auto auto;
  align-items: center;
  padding: 0.2rem 0.3rem 0.45rem 0.65rem;
}

.requirement.broken { background: color-mix(in srgb, var(--destructive) 7%, var(--card)); }
.requirement-name { padding-inline-start: 0.4rem; font-weight: 600; }
.requirement p { grid-column: 1 / -1; }
