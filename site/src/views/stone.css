.stone {
  --face: #c9a56d;
  --bevel: inset 0 2px 0 #fff4, inset 0 -3px 0 #0003, 0 2px 3px #0006;
  --margin: 0.55em;
  position: relative;
  display: grid;
  grid-template: auto 1fr / minmax(0, 1fr);
  gap: 0;
  padding: 0.5em var(--margin) 0.4em;
  border-radius: 5px;
  background: var(--face) radial-gradient(at 25% 15%, #ffffff1c, #0000 60%, #00000014);
  box-shadow: var(--bevel);
  color: var(--ink);
  font: 400 clamp(11px, min(var(--tile-width) * 0.11, var(--tile-height) * 0.17), 22px) / 1.15 var(--font-heading);
  text-align: center;
  white-space: normal;
  cursor: pointer;
  user-select: none;
  touch-action: manipulation;
  transition: background-color 0.18s, color 0.18s, box-shadow 0.12s, filter 0.18s;
}

/* No two blocks of sandstone are quite the same color. */
.stone:where(:nth-of-type(3n)) { --face: #c59f66; }
.stone:where(:nth-of-type(7n + 2)) { --face: #cdab76; }

.stone[data-mark="honest"] { --face: #fff5d8; --inlay: #855708; }
.stone[data-mark="lie"] { --face: #231f38; --inlay: #bfaef0; color: #e3dcf5; }
.stone:active { translate: 0 1px; }

.stone.dimmed { filter: brightness(0.83) sepia(0.18); }
.stone.speaking { z-index: 2; outline: 2px solid #fff; outline-offset: 0; }

/* The ring is inside the tile, so that one between two named tiles doesn't seem named too. */
.stone.named {
  z-index: 1;
  box-shadow: inset 0 0 0 3px var(--faience), inset 0 0 0 4px #06403b, inset 0 0 18px 2px #35e0d0a0,
    0 0 0 1px var(--faience);
}

.speaking b {
  text-decoration: underline 0.14em #0fa395;
  text-underline-offset: 0.14em;
}

/* When the wall is solved, gold runs through the honest tiles in reading order. */
.stone.gilded { --face: #ffd970; animation: gild 1s calc(var(--order) * 45ms) backwards; }

@keyframes gild {
  from { background-color: #fff5d8; }
  40% { background-color: #fff; box-shadow: 0 0 34px 8px #ffd970; }
}

.stone.chalked {
  background-image: repeating-linear-gradient(135deg, #0000 0 7px, #7c9cf038 0 11px);
}

.chalk-number {
  position: absolute;
  inset: auto auto -5px -5px;
  width: 23px;
  border: 2px solid #fff;
  border-radius: 50%;
  background: var(--lapis);
  color: #fff;
  font: 700 12px / 19px var(--font-sans);
}

/* A guess has a dashed border, and its number is on a square tag with a question mark. */
.stone.guess::before {
  content: "";
  position: absolute;
  inset: 0;
  border: min(4px, var(--margin) - 2px) dashed var(--inlay);
  border-radius: inherit;
}

.guess .chalk-number {
  z-index: 1;
  width: auto;
  padding-inline: 2px;
  border: 1px solid var(--lapis);
  border-radius: 3px;
  background: #fff;
  color: var(--lapis);
  line-height: 16px;
}

.guess .chalk-number::after { content: "?"; }

.stone.cracked { z-index: 2; outline: 3px solid var(--ember); outline-offset: 0; animation: shudder 0.3s; }

/* Three fissures stay in the margins, and the top one takes what room the heading has to spare. */
.crack { position: absolute; inset: 0; }
.fissure { position: absolute; fill: var(--ember); }
.fissure:is(.left, .right) { width: calc(var(--margin) - 2px); height: 42%; }
.fissure.left { top: 30%; left: 0; }
.fissure.right { top: 48%; right: 0; }
.fissure.bottom { bottom: 0; left: 20%; width: 66%; height: 0.68em; }

.fissure.top {
  position: static;
  flex: 1 1 0;
  align-self: end;
  min-width: 0;
  max-width: 1.6em;
  height: 2.7em;
  margin-inline: -0.2em;
}


@keyframes shudder {
  25% { translate: -2px 0; }
  75% { translate: 2px 0; }
}

.heading {
  container-type: inline-size;
  display: flex;
  align-items: center;
  gap: 0.35em;
  height: 1.9em;
  color: var(--inlay, #523716);
  font: 700 max(9px, 0.66em) var(--font-sans);
  letter-spacing: 0.05em;
  text-transform: uppercase;
}

/* In a tile this narrow, the word would leave a crack no room, and the icon says as much. */
@container (max-width: 100px) {
  .verdict { display: none; }
}

.sentence {
  align-self: center;
  margin-bottom: 0.3em;
  text-wrap: balance;
}
