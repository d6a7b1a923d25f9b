header {
  display: flex;
  flex-wrap: wrap;
  align-items: center;
  justify-content: space-between;
  gap: 4px 0;
  width: min(100%, 1380px);
  margin-inline: auto;
  padding: 12px 24px;
}

h1 {
  margin: 0;
  color: var(--gold);
  font: 700 clamp(1.1rem, 4.6vw, 1.7rem) var(--font-heading);
  letter-spacing: 0.01em;
}

.actions { display: flex; }
nav { display: flex; justify-content: center; gap: clamp(3px, 0.7vw, 9px); }

a {
  display: grid;
  flex: 0 1 32px;
  place-items: center;
  width: 32px;
  aspect-ratio: 1;
  border: 1px solid #ffffff38;
  border-radius: 50%;
  background: #16143a;
  color: #d5cfee;
  font: 600 0.8rem var(--font-sans);
  text-decoration: none;
  transition: background-color 0.6s, box-shadow 0.6s;
}

a:hover { border-color: var(--gold); }
a[aria-current] { border: 2px solid #fff; color: #fff; }
a.solved { background: var(--gold); box-shadow: 0 0 12px #f2c75c80; color: var(--ink); }

@media (max-width: 1000px) {
  header { padding: 6px 10px 10px; }
  nav { order: 1; width: 100%; }
}
