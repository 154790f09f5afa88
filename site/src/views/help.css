.help { width: 36rem; }
h3 { margin: 1.1rem 0 0.3rem; }
ol, p { margin-block: 0.4rem; }
.counted { display: grid; grid-template-columns: max-content 1fr; gap: 0.4rem 1rem; margin: 0.6rem 0; }
.counted > * { margin: 0; }
