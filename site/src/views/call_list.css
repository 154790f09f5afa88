.call { position: relative; display: grid; gap: 0.35rem; padding: 0.5rem 0.65rem; }
.call.impossible { background: color-mix(in srgb, var(--destructive) 7%, var(--card)); }
.call p, .time { font-size: 0.8rem; }
.time { font-weight: 600; white-space: nowrap; }
form { flex: none; }
.per-day { position: relative; display: flex; align-items: center; gap: 0.3rem; }

.per-day input {
  width: 2.7rem;
  height: 1.6rem;
  min-height: 0;
  padding: 0 0.3rem;
  font-size: inherit;
  text-align: end;
}

.per-day input.unsaved { border-color: var(--warning); outline-color: var(--warning); box-shadow: 0 0 0 1px var(--warning); }

/* The name's button covers the whole tile. */
.call-name { position: static; font-weight: 600; text-align: start; white-space: normal; }
.call-name::after { content: ""; position: absolute; inset: 0; cursor: pointer; }
.call :global(.count) { position: relative; }
.call:hover { border-color: var(--input); }
.call.chosen { border-color: var(--primary); box-shadow: 0 0 0 1px var(--primary); }

.record::before { content: ""; width: 0.6rem; height: 0.6rem; border-radius: 50%; background: var(--recording); }
