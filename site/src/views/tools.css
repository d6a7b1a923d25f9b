.tools { display: flex; gap: 6px; }
button { flex: 1; min-height: var(--tool-height); padding-inline: 6px; }
button:not(.primary) { border: 1px solid #ffffff30; background: #1c1945; }
button:not(.primary):enabled:hover { background: #2e2968; }
button.icon { flex: 0 1 44px; }
