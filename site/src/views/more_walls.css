.choices {
  display: grid;
  grid-template-columns: repeat(3, 1fr);
  gap: 8px;
  margin-block: 16px;
}

.choices button {
  display: grid;
  place-content: center;
  gap: 4px;
  height: 96px;
  padding-inline: 4px;
  border: 0;
  background: #c9a56d;
  box-shadow: inset 0 2px 0 #fff4, inset 0 -3px 0 #0003;
  color: var(--ink);
  white-space: normal;
}

.choices .today { grid-column: 1 / -1; background: var(--gold); }
.choices button:hover { background: var(--papyrus); }
b { font: 700 1.1rem / 1.1 var(--font-heading); }
