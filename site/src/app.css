.page {
  position: relative;
  isolation: isolate;
  display: grid;
  grid-template: auto 1fr / minmax(0, 1fr);
  min-height: 100dvh;
  background: var(--night);
}

main {
  display: grid;
  grid-template-columns: minmax(0, 1fr) clamp(320px, 31vw, 410px);
  gap: 24px;
  width: min(100%, 1380px);
  margin-inline: auto;
  padding: 8px 24px 28px;
}

.site {
  container-type: inline-size;
  align-self: end;
}

aside {
  display: flex;
  flex-direction: column;
  justify-content: end;
  gap: 10px;
}

.figure { width: min(100%, 46dvh); margin-inline: auto; }

/* While the player supposes, the sphinx's words come and go, and mustn't move the wall. So her side
   of the page takes its height from the window alone, and sticks to the window's foot. */
.supposing aside {
  /* It also fits under the masthead at its tallest, which is two rows on a touch screen. */
  --tallest-masthead: 96px;
  --space-above: 6px;
  --space-below: 8px;
  position: sticky;
  bottom: var(--space-below);
  z-index: 3;
  contain: size;
  align-self: end;
  height: 100%;
  max-height: calc(100dvh - var(--tallest-masthead) - var(--space-above) - var(--space-below));
}

.supposing :global(.speech) { grid-template-rows: minmax(0, 1fr) auto; min-height: 0; }
.supposing .figure { flex-shrink: 1000; min-height: 0; }
.supposing .figure :global(svg) { max-height: 100%; }
