section { outline: none; }

.suggestion {
  display: grid;
  grid-template-columns: minmax(0, 1fr) auto;
  gap: 0.1rem 0.5rem;
  padding: 0.5rem 0.65rem;
}

.suggestion:hover { border-color: var(--swap); }
.suggestion button { grid-area: 2 / 2 / 4; align-self: center; }
.pair { grid-column: 1 / -1; font-weight: 600; }
.saving { font-size: 0.8rem; }
#swap-all { flex: none; }
.left-out { overflow-wrap: anywhere; }

#held-back { padding: 0.5rem 0.65rem; border: 1px dashed var(--warning); border-radius: var(--radius); overflow-wrap: anywhere; }
#held-back b { font-weight: 600; }
#held-back ul { margin: 0.2rem 0 0; padding-inline-start: 1.1rem; font-size: 0.8rem; }
#held-back li { margin: 0; }
