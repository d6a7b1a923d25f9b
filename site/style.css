@import "stet/look";
@import "./narrow.css";

@palette { color: #e9b949 }

:root {
  --font-heading: "Iowan Old Style", "Palatino Linotype", Palatino, Georgia, "Liberation Serif", serif;
  --ink: #2b1b0c;
  --gold: #f2c75c;
  --lapis: #27458f;
  --faience: #35e0d0;
  --ember: #e5391f;
  --papyrus: #fbf0d5;
  --night: #12102b;

  /* Heights that a view draws by, and that narrow.css adds up to place the dock. */
  --cornice-height: 62px;
  --letters-height: 22px;
  --masonry-foot: 14px;
  --full-plinth-height: 62px;
  --plinth-height: var(--full-plinth-height);
  --tool-height: 44px;
  --above-footer: 2px;
}

body { background: var(--night); }

dialog { border-color: #f2c75c60; background: #1a1740; }
dialog h2 { color: var(--gold); font: 700 1.4rem var(--font-heading); }

/* Several files' views speak in the sphinx's bubble, so its styles are shared. */
.speech {
  position: relative;
  display: grid;
  gap: 10px;
  padding: 16px 20px 18px;
  border-radius: 14px;
  background: var(--papyrus);
  box-shadow: 0 8px 30px #0007;
  color: var(--ink);
  font: 1.06rem / 1.35 var(--font-heading);
  scroll-margin-bottom: 4px;
}

.speech::after {
  content: "";
  position: absolute;
  inset: calc(100% - 1px) auto auto 46%;
  width: 30px;
  height: 22px;
  background: inherit;
  clip-path: polygon(20% 0, 100% 0, 0 100%);
}

.speech h2 { margin: 0; font: 700 1.25rem / 1.2 var(--font-heading); }
.speech p { margin: 0; }
.speech .aside { color: #6b5538; font-style: italic; }
.speech footer { display: flex; flex-wrap: wrap; gap: 6px; margin-top: var(--above-footer); }
.speech:focus-visible { outline: none; }

.speech :is(button, .button) {
  border: 1px solid #b99c68;
  background: none;
  box-shadow: none;
  color: var(--ink);
  font: 600 0.9rem var(--font-sans);
}

.speech :is(button, .button):hover { background: #0000000f; }
.speech footer .primary { flex: 1; border-color: var(--lapis); background: var(--lapis); color: #fff; }
.speech footer .primary:hover { background: #3558b0; }

@media (prefers-reduced-motion: reduce) {
  *, ::before, ::after { animation: none !important; transition: none !important; }
}
