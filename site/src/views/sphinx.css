.sphinx { display: block; width: 100%; overflow: visible; }

.gilt { fill: #efc35a; }
.lapis { fill: #2f52a8; }
.turquoise { fill: #2a9d92; }
.feather { stroke: #7c5226; stroke-width: 1; }
.limb { fill: #dfb26c; stroke: #a9793c; stroke-width: 2; stroke-linecap: round; }
.stripes { fill: none; stroke: var(--lapis); stroke-width: 6.5; }

.crease, .kohl, .mouth { fill: none; stroke-linecap: round; stroke-linejoin: round; transition: d 0.3s; }
.crease { stroke: #a9793c; stroke-width: 2; }
.kohl { stroke: #1b1636; stroke-width: 2.4; }
.mouth { stroke: #a63d2c; stroke-width: 3.6; }

.head { transition: rotate 0.5s; }
.tilted { rotate: -6deg; }
.eye { transform-origin: 0 -3px; animation: blink 6s infinite; }
.tail { transform-origin: 358px 228px; animation: flick 9s ease-in-out infinite; }

@keyframes blink {
  0%, 95%, 100% { scale: 1 1; }
  97.5% { scale: 1 0.1; }
}

@keyframes flick {
  0%, 70%, 100% { rotate: 0deg; }
  80% { rotate: -9deg; }
  90% { rotate: 2deg; }
}
