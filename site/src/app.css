.page {
  position: relative;
  isolation: isolate;
  display: grid;
  grid-template: auto 1fr / minmax(0, 1fr);
  min-height: 100dvh;
  background: var(--night);
}

main {
  display: grid;
  grid-template-columns: minmax(0, 1fr) clamp(320px, 31vw, 410px);
  gap: 24px;
  width: min(100%, 1380px);
  margin-inline: auto;
  padding: 8px 24px 28px;
}

.site {
  container-type: inline-size;
  align-self: end;
}

aside {
  display: flex;
  flex-direction: column;
  justify-content: end;
  gap: 10px;
}

.figure { width: min(100%, 46dvh); margin-inline: auto; }

/* While the player supposes, the sphinx's words come and go, and mustn't move the wall. So her side
   of the page takes its height from the window alone, and sticks to the window's foot. */
.supposing aside {
  position: sticky;
  bottom: 8px;
  z-index: 3;
  contain: size;
  align-self: end;
  height: 100%;
  max-height: calc(100dvh - 110px);
}

.supposing :global(.speech) { grid-template-rows: minmax(0, 1fr) auto; min-height: 0; }
.supposing .figure { flex-shrink: 1000; min-height: 0; }
.supposing .figure :global(svg) { max-height: 100%; }

@media (max-width: 860px) {
  main {
    grid-template: auto 1fr / minmax(0, 1fr);
    gap: 10px;
    padding: 0 4px 16px;
  }
  aside { justify-content: start; width: min(100%, 560px); margin-inline: auto; }
  .figure { width: 240px; }

  /* The tools and the bubble are a dock, under which the sphinx herself may be out of sight. */
  .supposing main {
    --under-dock: 182px;
    display: flex;
    flex-direction: column;
    gap: 0;
    padding-bottom: var(--under-dock);
  }
  .supposing .site { align-self: stretch; }
  .supposing .figure { position: absolute; inset: calc(100% + 6px) 0 auto; }
  .supposing :global(.speech) { flex: 1; gap: 4px; padding: 8px 12px; }
  .supposing .notices { --toasts-inset: auto 16px 62px auto; }
  .supposing aside {
    bottom: 0;
    flex: 0 0 var(--largest-dock);
    gap: 4px;
    height: auto;
    max-height: var(--largest-dock);
    padding: 4px;
    border-radius: 10px;
    background: var(--night);
  }
}

/* In a low window, the dock has just the height that the wall's rows leave it. */
@media (max-width: 860px) and (max-height: 900px) {
  .supposing main { min-height: calc(100dvh + var(--wall-trim) + var(--under-dock)); }
  .supposing aside { flex: 1 0 var(--smallest-dock); }
}
