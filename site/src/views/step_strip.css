h2 { flex: 1; overflow-wrap: anywhere; }
.steps { display: flex; flex-wrap: wrap; gap: 0.35rem; margin: 0; padding: 0; list-style: none; }
.steps li { display: flex; margin: 0; }
.step { padding: 0.3rem 0.55rem; border: 1px solid var(--border); border-radius: 0.45rem; opacity: 1; }
.step:enabled:hover { background: var(--muted); }
.step[aria-pressed="true"] { border-color: var(--primary); box-shadow: 0 0 0 1px var(--primary); }
.step-label { display: grid; font-size: 0.8rem; text-align: start; overflow-wrap: anywhere; }
.step-name { font-weight: 600; }
