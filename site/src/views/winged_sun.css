svg {
  position: absolute;
  inset: -16px 0 auto;
  z-index: 3;
  width: min(100%, 500px);
  margin-inline: auto;
  overflow: visible;
  filter: drop-shadow(0 3px 3px #000c) drop-shadow(0 0 22px #ffd76a);
  pointer-events: none;
  animation: rise 0.9s ease-out;
}

.feather { stroke: #5c3a14; stroke-width: 0.8; animation: spread 1.4s ease-out; }

@keyframes rise { from { opacity: 0; translate: 0 40px; } }
@keyframes spread { from { rotate: 80deg; scale: 0.2; } }
