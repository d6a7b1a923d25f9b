/* Her words scroll if they have to, so that her buttons stay in view. A shadow at their foot shows
   that there's more, and is covered once there isn't. */
.words {
  display: grid;
  align-content: start;
  gap: inherit;
  overflow-y: auto;
  background:
    linear-gradient(var(--papyrus) 0 0) bottom / 100% 10px no-repeat local,
    linear-gradient(#0000, #6b553880) bottom / 100% 8px no-repeat;
}

.upshot { font-weight: 700; }

@media (max-width: 860px) {
  .words { font-size: 0.95rem; line-height: 1.25; }
  .words :global(h2) { font-size: 1rem; }
}

@media (max-width: 380px) {
  button { padding-inline: 6px; }
}
