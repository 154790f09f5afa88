<style>
  body { max-width: 52rem; margin: 2.5rem auto; padding: 0 1rem; color: #1b2130; font: 15px/1.5 system-ui, sans-serif; }
  h1, h2 { margin: 2rem 0 0.3rem; }
  p, small, th { color: #586074; }
  body > svg { padding: 4px; border-radius: 10px; background: #232a3b; }
  section { display: flex; flex-wrap: wrap; gap: 0.75rem; margin: 1rem 0; }
  section > div { flex: 1 1 13rem; padding: 0.75rem 1rem; border: 1px solid #d5d9e3; border-radius: 8px; break-inside: avoid; }
  b { display: block; font-size: 1.2rem; }
  ol { margin: 0.3rem 0 0; padding-left: 1.3rem; }
  small { display: inline-block; }
  table { width: 100%; border-collapse: collapse; }
  th, td { padding: 0.4rem 0.5rem; border-bottom: 1px solid #d5d9e3; text-align: right; }
  tr > :first-child, tr > :last-child { text-align: left; }
  td:last-child { min-width: 5.5rem; }
  tr:last-child { font-weight: 700; }
</style>
