.beats {
  display: grid;
  gap: 5px;
  margin: 0;
  padding: 0;
  list-style: none;
}

li {
  position: relative;
  margin: 0;
  padding-inline-start: 30px;
  color: #6b5538;
  counter-increment: beat;
}

/* These numbers match the ones that are chalked on the wall. */
li::before {
  content: counter(beat);
  position: absolute;
  inset: 1px auto auto 0;
  width: 21px;
  border-radius: 50%;
  background: var(--lapis);
  color: #fff;
  font: 700 12px / 21px var(--font-sans);
  text-align: center;
}

.latest { color: inherit; }
.broken::before { content: "!"; background: var(--ember); }
.summing-up { font-weight: 700; }
