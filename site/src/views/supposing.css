/* Her words scroll if they have to, so that her buttons stay in view. A shadow at their foot shows
   that there's more, and is covered once there isn't. */
.words {
  display: grid;
  align-content: start;
  gap: inherit;
  overflow-y: auto;
  background:
    linear-gradient(var(--papyrus) 0 0) bottom / 100% 10px no-repeat local,
    linear-gradient(#0000, #6b553880) bottom / 100% 8px no-repeat;
}

.upshot { font-weight: 700; }

/* The bubble grows upward, so a row above her other buttons leaves them where they were. */
.take-back { flex: 1 1 100%; }

@media (max-width: 860px) {
  .words { font-size: 0.95rem; line-height: 1.25; }
  .words :global(h2) { font-size: 1rem; }

  /* The dock can't grow, and a second row would hide her words, so the labels wrap instead. */
  footer.crowded { flex-wrap: nowrap; }
  :global(.speech) footer.crowded button {
    flex: auto;
    padding: 0 6px;
    line-height: 1.1;
    white-space: normal;
  }
  .take-back { order: 1; }
}

@media (max-width: 380px) {
  button { padding-inline: 6px; }
  :global(.speech) footer.crowded button { font-size: 0.8rem; }
}
