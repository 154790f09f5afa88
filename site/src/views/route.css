.route, .route > svg { position: absolute; inset: 0; width: 100%; height: 100%; overflow: hidden; pointer-events: none; }
line { stroke: var(--part); stroke-width: 2.5; stroke-linecap: round; opacity: 0.5; }
circle { fill: var(--part); fill-opacity: 0.15; stroke: var(--part); stroke-opacity: 0.6; stroke-width: 2; }

.step-numbers, #agent-pointer {
  position: absolute;
  left: calc(var(--x) * var(--px));
  top: calc(var(--y) * var(--px));
}

.step-numbers { display: flex; gap: 0.15em; translate: -0.75em -50%; }

.step-number {
  min-width: 1.8em;
  border: 0.12em solid var(--card);
  border-radius: 1em;
  background: var(--part);
  box-shadow: 0 1px 3px rgb(0 0 0 / 30%);
  color: var(--card);
  font-size: 0.85em;
  font-weight: 700;
  line-height: 1.56;
  text-align: center;
  white-space: nowrap;
}

.step-number.unseen { padding-inline: 0.5em; border: 1px dashed var(--part); background: var(--card); color: var(--part); }

#agent-pointer { margin: -0.3em; line-height: 0; transition: left 0.55s ease-in-out, top 0.55s ease-in-out; }

#agent-pointer :global(svg) {
  width: 2.2em;
  height: 2.2em;
  fill: #111;
  stroke: #fff;
  stroke-width: 1.5;
  filter: drop-shadow(0 2px 3px rgb(0 0 0 / 45%));
}

@media (prefers-reduced-motion) {
  #agent-pointer { transition: none; }
}
