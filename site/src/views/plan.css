.plan {
  flex: none;
  height: 2.3em;
  margin-inline-start: auto;
  fill: currentColor;
}

rect { opacity: 0.2; }
.filled { opacity: 1; }
