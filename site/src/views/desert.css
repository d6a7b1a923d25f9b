.desert {
  position: fixed;
  inset: 0;
  z-index: -1;
  background: linear-gradient(#0b0a24, #1d1a4d 42%, #4d2f66 68%, #94506a 82%);
}

.desert::before {
  content: "";
  position: absolute;
  inset: 0;
  background: linear-gradient(#1f2a63, #7a5590 32%, #ee8c6a 60%, #ffd98a 78%);
  opacity: 0;
  transition: opacity 3s;
}

svg { position: relative; display: block; width: 100%; height: 100%; }
path { transition: fill 3s; }

.night-lights { transition: opacity 3s; }
.sun { fill: #fff3c4; transition: translate 4s ease-out; }
.lit { fill: #4a3560; }
.unlit { fill: #2e2348; }
.far { fill: #3d2b4b; }
.near { fill: #4b3547; }

.dawn::before { opacity: 1; }
.dawn .night-lights { opacity: 0; }
.dawn .sun { translate: 0 -240px; }
.dawn .lit { fill: #cf8c5c; }
.dawn .unlit { fill: #8f5650; }
.dawn .far { fill: #b0714e; }
.dawn .near { fill: #925c40; }
