.help { width: 740px; max-width: calc(100vw - 24px); }

.parts {
  display: grid;
  grid-template-columns: repeat(auto-fit, minmax(250px, 1fr));
  gap: 0 32px;
}

h2 { outline: none; }
h3 { margin: 10px 0 6px; color: var(--gold); font: 700 1.1rem var(--font-heading); }
ul { margin: 0; padding-inline-start: 18px; }
section p { margin: 0 0 10px; }
h2 + p { color: inherit; }
