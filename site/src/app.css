.app { display: grid; grid-template: auto minmax(0, 1fr) / minmax(0, 1fr); height: 100dvh; }

.top-bar {
  display: flex;
  flex-wrap: wrap;
  align-items: center;
  gap: 0 1rem;
  min-height: 3.25rem;
  padding: 0 1rem;
  border-bottom: 1px solid var(--border);
}

h1 { display: flex; align-items: center; gap: 0.5rem; width: 16rem; margin: 0; font-size: 1.05rem; }
h1 :global(svg) { width: 1.4rem; height: 1.4rem; color: var(--primary-text); }
.actions { display: flex; flex-wrap: wrap; gap: 0.25rem; margin-inline-start: auto; }
.top-bar :global([role="tablist"]) { align-self: stretch; margin: 0; border: 0; box-shadow: none; }
.top-bar :global([role="tab"]) { height: auto; }
.section { display: block; margin: 0; padding: 0; overflow-y: auto; }
#unsaved { display: block; margin: 0; border-radius: 0; }

.arranger {
  display: grid;
  grid-template: "calls bench results" minmax(0, 1fr) / 17rem minmax(0, 1fr) 19.5rem;
  height: 100%;
}

.arranger > * { display: flex; flex-direction: column; gap: 1.5rem; padding: 1rem; overflow-y: auto; }
.arranger > * > :global(*) { flex: none; }

.arranger > .bench {
  grid-area: bench;
  gap: 0.75rem;
  padding-block: 0.75rem;
  background: radial-gradient(var(--border) 1px, transparent 1.5px) 0 0 / 18px 18px, var(--muted);
}

.calls { grid-area: calls; border-right: 1px solid var(--border); }
.results { grid-area: results; border-left: 1px solid var(--border); }

/* Only the desktop and the form can be used during a recording. */
.app :global([inert]) { opacity: 0.4; }

/* On a narrow screen, the panels go under the desktop and scroll along with it. */
@media (width < 70rem) {
  .arranger { grid-template: "bench bench" "calls results" / minmax(0, 1fr) minmax(0, 1fr); height: auto; }
  .arranger > * { overflow: visible; }
  .calls, .results { border: 0; }
  h1 { width: auto; }
}

@media (width < 40rem) {
  .arranger { grid-template: "bench" "results" "calls" / minmax(0, 1fr); }
  .arranger > .bench, .top-bar { padding-inline: 0.5rem; }
  .actions { flex: 1; justify-content: space-between; gap: 0; }
}
