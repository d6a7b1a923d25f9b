/* Her words scroll if they have to, so that her buttons stay in view. A shadow at their foot shows
   that there's more, and is covered once there isn't. */
.words {
  display: grid;
  align-content: start;
  gap: inherit;
  overflow-y: auto;
  background:
    linear-gradient(var(--papyrus) 0 0) bottom / 100% 10px no-repeat local,
    linear-gradient(#0000, #6b553880) bottom / 100% 8px no-repeat;
}

.upshot { font-weight: 700; }

/* The bubble grows upward, so a row above her other buttons leaves them where they were. */
.take-back { flex: 1 1 100%; }
