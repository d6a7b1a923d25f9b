/* A tile is as large as the window allows, and may be a little wider than it is high. */
.temple {
  --edge: 26px;
  --joint: 6px;
  --tile-height: clamp(78px, (100dvh - 262px) / var(--rows) - var(--joint), 190px);
  --tile-width: min(
    max(var(--tile-height) * 1.3, 140px),
    (100cqw - 2 * var(--edge) - 28px) / var(--columns) - var(--joint)
  );
  position: relative;
  width: min-content;
  margin-inline: auto;
  color: var(--ink);
}

.cornice {
  display: grid;
  place-items: center;
  height: var(--cornice-height);
  margin-inline: -14px;
  border-block: 7px solid #d9b77e;
  background:
    linear-gradient(#0007, #0000 60%),
    repeating-linear-gradient(90deg,
      var(--lapis) 0 9px, #d9b77e 0 13px, #2a8f86 0 22px, #d9b77e 0 26px,
      #b04a32 0 35px, #d9b77e 0 39px);
  clip-path: polygon(0 0, 100% 0, 100% 7px, calc(100% - 14px) 100%, 14px 100%, 0 7px);
}

h2 {
  margin: 0;
  padding: 4px 22px;
  border: 2px solid var(--gold);
  border-radius: 999px;
  background: #171433;
  box-shadow: 0 2px 6px #0008;
  color: var(--gold);
  font: 700 1rem/1.4 var(--font-heading);
  letter-spacing: 0.1em;
  text-transform: uppercase;
  white-space: nowrap;
}

.cornice.crowned { background: #171433; }
.crowned h2 { opacity: 0; }

.masonry {
  display: grid;
  grid-template-columns: calc(var(--edge) - var(--joint)) repeat(var(--columns), var(--tile-width));
  grid-template-rows: var(--letters-height) repeat(var(--rows), minmax(var(--tile-height), auto));
  gap: var(--joint);
  padding: 4px var(--edge) var(--masonry-foot) 0;
  background: radial-gradient(at 50% 100%, #8d6a41, #60452c);
  box-shadow: inset 0 8px 10px -6px #0009, 0 0 60px #0007;
}

.line-name {
  place-self: center;
  color: #fbe9c2;
  font: 700 0.85rem var(--font-heading);
}

.plinth {
  display: grid;
  place-content: center;
  height: var(--plinth-height);
  margin: 0 -14px;
  padding-inline: 8px;
  font-size: 0.85rem;
  line-height: 1.3;
  text-align: center;
  border-top: 3px solid #ecd09b;
  border-radius: 4px 4px 2px 2px;
  background: linear-gradient(#d9b77e, #bf9a60);
  box-shadow: 0 14px 22px -6px #000a;
}

.plinth b { font: 700 1.05rem var(--font-heading); }
.for-touch { display: none; }

@media (pointer: coarse) {
  .for-mouse { display: none; }
  .for-touch { display: inline; }
}
