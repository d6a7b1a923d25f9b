/* The narrow layout, in which the sphinx and her tools are under the wall, and not beside it.
   This sheet comes before the views' own, so each selector starts with .page to outrank them.
   src/views/narrow.stet does the scrolling, and has the same width. */
@media (max-width: 860px) {
  /* While the player supposes, the tools and the bubble are a dock at the window's foot. These are
     its measures, and src/views/supposing.tests checks that what they promise stays in view. */
  .page {
    --dock-gap: 4px;
    --bubble-padding: 8px;
    /* Stet's look makes a button this high on a touch screen. */
    --button-height: 44px;
    --below-words: calc(
      var(--dock-gap) + var(--above-footer) + var(--button-height) + var(--bubble-padding) + var(--dock-gap)
    );
    --above-words: calc(var(--dock-gap) + var(--tool-height) + var(--dock-gap) + var(--bubble-padding));

    /* Her words get from nearly three lines to nearly nine, and scroll if they need more. */
    --smallest-dock: calc(var(--above-words) + 54px + var(--below-words));
    --largest-dock: calc(var(--above-words) + 168px + var(--below-words));

    /* The parts of the wall that may be out of sight, above the window or behind the dock. */
    --foot-in-view: 0px;
    --wall-trim: calc(
      var(--cornice-height) + var(--letters-height) + var(--masonry-foot) - var(--foot-in-view) + var(--plinth-height)
    );

    /* The sphinx herself lies under the dock. Her picture, in sphinx.stet, is 400 by 260. */
    --sphinx-width: 240px;
    --above-sphinx: 6px;
    --below-sphinx: 20px;
    --under-dock: calc(var(--above-sphinx) + var(--sphinx-width) * 260 / 400 + var(--below-sphinx));
  }

  .page main {
    grid-template: auto 1fr / minmax(0, 1fr);
    gap: 10px;
    padding: 0 4px 16px;
  }
  .page aside { justify-content: start; width: min(100%, 560px); margin-inline: auto; }
  .page .figure { width: var(--sphinx-width); }

  .page .temple {
    --tile-width: min(170px, (100cqw - 2 * var(--edge) - 28px) / var(--columns) - var(--joint));
    --tile-height: min(var(--tile-width), 50dvh / var(--rows));
  }

  /* The tools stay next to the wall, where the bubble can't push them about. They make way for a
     hint, which has to be read beside the wall. */
  .page .tools { order: -1; }
  .page .tools.behind-hint { display: none; }

  /* The dock. */
  .page.supposing main {
    display: flex;
    flex-direction: column;
    gap: 0;
    padding-bottom: var(--under-dock);
  }
  .page.supposing aside {
    bottom: 0;
    flex: 0 0 var(--largest-dock);
    gap: var(--dock-gap);
    height: auto;
    max-height: var(--largest-dock);
    padding: var(--dock-gap);
    border-radius: 10px;
    background: var(--night);
  }
  .page.supposing .site { align-self: stretch; }
  .page.supposing .figure { position: absolute; inset: calc(100% + var(--above-sphinx)) 0 auto; }
  .page.supposing .speech { flex: 1; gap: var(--dock-gap); padding: var(--bubble-padding) 12px; }

  /* A notice may cover her words, but not her buttons. */
  .page.supposing .notices { --toasts-inset: auto 16px var(--below-words) auto; }

  /* In a low window, the dock has just the height that the wall's rows leave it. */
  @media (max-height: 900px) {
    .page.supposing main { min-height: calc(100dvh + var(--wall-trim) + var(--under-dock)); }
    .page.supposing aside { flex: 1 0 var(--smallest-dock); }
  }

  /* The plinth is scrolled clear of the dock if there's room, and the first row is never lost.
     A phone's plinth is lower, but is given the same room. */
  .page .masonry {
    scroll-margin-top: calc(-1 * var(--letters-height));
    scroll-margin-bottom: calc(var(--largest-dock) + var(--full-plinth-height));
  }

  /* The arrows bring a tile out from under the dock, and it stays still under a finger. */
  .page.supposing .stone { scroll-margin-bottom: var(--smallest-dock); animation: none; }
  .page.supposing .stone:active { translate: none; }

  .page .words { font-size: 0.95rem; line-height: 1.25; }
  .page .words h2 { font-size: 1rem; }

  /* The dock can't grow, and a second row would hide her words, so the labels wrap instead. */
  .page footer.crowded { flex-wrap: nowrap; }
  .page footer.crowded button { flex: auto; padding: 0 6px; line-height: 1.1; white-space: normal; }
  .page .take-back { order: 1; }
}

/* A phone. */
@media (max-width: 560px) {
  .page {
    --cornice-height: 46px;
    --masonry-foot: 8px;
    --foot-in-view: 4px;
    --plinth-height: 52px;
  }

  .page .temple {
    --edge: 17px;
    --joint: 4px;
    --tile-height: min(var(--tile-width), 100px);
    --tile-width: min(180px, (100cqw - var(--edge) - 6px) / var(--columns) - var(--joint));
  }
  .page .cornice { margin-inline: 0; border-block-width: 4px; clip-path: none; }
  .page .cornice h2 { font-size: 0.8rem; }
  .page .masonry { padding: 0 6px var(--masonry-foot) 0; }
  .page .plinth { margin-inline: 0; font-size: 0.75rem; }
  .page .plinth b { font-size: 0.95rem; }

  .page .stone { --margin: calc(var(--tile-width) * 0.065); }
  .page .heading { padding-inline: 2px; }
  .page .verdict { display: none; }
  .page .chalked .plan { visibility: hidden; }
  .page .chalk-number { inset: 0 0 auto auto; z-index: 1; }

  .page .speech { gap: 6px; padding: 12px 14px; font-size: 1rem; }

  /* A hint drops its middle beats, which the wall shows anyway. They must still be counted. */
  .page .beats li:not(:first-child, .latest) { position: absolute; visibility: hidden; }
}

/* A small phone, where her buttons for a supposition barely fit. */
@media (max-width: 380px) {
  .page .words + footer button { padding-inline: 6px; }
  .page footer.crowded button { font-size: 0.8rem; }
}
