.call-time { display: inline-block; min-width: 3.2rem; margin-inline-start: 0.5rem; }
